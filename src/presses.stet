// The button presses that the user asked for, and the order in which they fall due.
import ./tune { Tune }
import ./units { Seconds, parse_seconds, steps_in }

// Written horn@2.5 for one press, or horn@2.5+4 for another every four seconds after it.
pub data Press { button: Text, at: Seconds, period: Period? }

type Period = Seconds where it > 0

Press is Shown {
  fn text(self) -> Text {
    "{@button}@{@at}{@period.map(period => "+{period}") else ""}"
  }
}

pub Press is FromText {
  misfit =
    "must be BUTTON@SECONDS, or BUTTON@SECONDS+PERIOD to repeat it, in whole half milliseconds"

  fn read(text: Str) -> Press? {
    (button, times) = text.cut('@')
    (first, repeat) = (try times).cut('+')
    at = try parse_seconds(first)
    period_text = repeat else return Press { button, at, period: none }
    Press { button, at, period: try Period.of(try parse_seconds(period_text)) }
  }
}

pub data UnknownButton { name: Text }

// `position` is the press's place on the command line, which settles ties.
pub data DuePress { step: Int, position: Int, address: u16, press: Press }

pub type Schedule { queue: Heap<DuePress> }
  claim is_heap(@queue.items(), is_earlier)

pub fn Schedule.new(presses: [Press], tune: Tune) -> Schedule {
  claim succeeds == presses.all(press => tune.buttons.has(press.button))
  claim if succeeds { result.has_only(presses, tune) }

  var queue = Heap<DuePress>()
  for position, press in presses {
    invariant is_heap(queue.items(), is_earlier)
    invariant queue.size == position and has_each(queue.items(), presses[..position], tune)

    address = tune.buttons.get(press.button) else fail UnknownButton { name: press.button }
    queue.push(DuePress { step: steps_in(press.at), position, address, press }, is_earlier)
  }

  Schedule { queue }
}

pub spec fn Schedule.has_only(self, presses: [Press], tune: Tune) -> Bool {
  @pending().size == presses.size and has_each(@pending(), presses, tune)
}

spec fn has_each(pending: [DuePress], presses: [Press], tune: Tune) -> Bool {
  every position, press in presses {
    tune.buttons.get(press.button) is some(address)
      and pending.has(DuePress { step: steps_in(press.at), position, address, press })
  }
}

// The next time of each press that's still to come, in no particular order.
pub spec fn Schedule.pending(self) -> [DuePress] { @queue.items() }

pub fn Schedule.is_empty(self) -> Bool { @queue.is_empty() }

pub fn Schedule.next_step(self) -> Int? {
  claim (result is none) == @pending().is_empty()
  claim if result is some(step) {
    (any due in @pending() { due.step == step }) and every due in @pending() { due.step >= step }
  }

  @queue.peek()?.step
}

// Returns the next press that's due by this step. One that repeats is queued again.
pub inline fn Schedule.take_due(edit self, step: Size) -> DuePress? {
  spec before = (old self).pending()

  claim never panics
  claim if result is none {
    identical(self, old self) and every other in before { other.step > step }
  }

  claim if result is some(due) {
    due.step <= step and every other in before {
      due.step < other.step or (due.step == other.step and due.position <= other.position)
    }
  }

  claim if result is some(due) { is_permutation(@pending() + [due], before + due.repeat()) }
  claim if result is not none { @backlog(step) < (old self).backlog(step) }

  if (try @queue.peek()).step > step { return none }

  due = try @queue.pop(is_earlier)
  if due.press.period is some(period) {
    @queue.push(DuePress { ..due, step: due.step + steps_in(period) }, is_earlier)
  }

  due
}

spec fn DuePress.repeat(self) -> [DuePress] {
  require @step <= Size.largest()

  period = @press.period else return []
  [DuePress { ..self, step: @step + steps_in(period) }]
}

// This shrinks with each press that's taken, so only so many can be due.
pub spec fn Schedule.backlog(self, step: Int) -> Int {
  claim result >= 0

  @pending().sum(due => max(step + 1 - due.step, 0))
}

fn is_earlier(a: DuePress, b: DuePress) -> Bool { (a.step, a.position) < (b.step, b.position) }
