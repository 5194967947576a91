// The button presses that the user asked for, and the order in which they fall due.
import ./tune { Tune }
import ./units { Seconds, Thousandths, steps_in }

// Written horn@2.5 for one press, or horn@2.5+4 for another every four seconds after it.
pub data Press { button: Text, at: Seconds, period: Period? }

type Period = Seconds where it > 0

Press is Shown {
  fn text(self) -> Text {
    "{@button}@{@at}{@period.map(period => "+{period}") else ""}"
  }
}

pub Press is FromText {
  misfit = "must be BUTTON@SECONDS, or BUTTON@SECONDS+PERIOD to repeat it"

  fn read(text: Str) -> Press? {
    (button, times) = text.cut('@')
    (first, repeat) = (try times).cut('+')
    at = try Seconds.of(try Thousandths.read(first))
    period_text = repeat else return Press { button, at, period: none }
    Press { button, at, period: try Period.of(try Thousandths.read(period_text)) }
  }
}

pub data UnknownButton { name: Text }

// `position` is the press's place on the command line, which settles ties.
pub data DuePress { step: Int, position: Int, address: u16, press: Press }

pub type Schedule { queue: Heap<DuePress> }

pub fn Schedule.new(presses: [Press], tune: Tune) -> Schedule {
  var queue = Heap<DuePress>()
  for position, press in presses {
    address = tune.buttons.get(press.button) else fail UnknownButton { name: press.button }
    queue.push(DuePress { step: steps_in(press.at), position, address, press }, is_earlier)
  }

  Schedule { queue }
}

pub fn Schedule.is_empty(self) -> Bool { @queue.is_empty() }

pub fn Schedule.next_step(self) -> Int? { @queue.peek()?.step }

// Returns the next press that's due by this step. One that repeats is queued again.
pub inline fn Schedule.take_due(edit self, step: Int) -> DuePress? {
  if (try @queue.peek()).step > step { return none }

  due = try @queue.pop(is_earlier)
  if due.press.period is some(period) {
    @queue.push(DuePress { ..due, step: due.step + steps_in(period) }, is_earlier)
  }

  due
}

fn is_earlier(a: DuePress, b: DuePress) -> Bool { (a.step, a.position) < (b.step, b.position) }
