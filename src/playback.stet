// Runs a toy from the moment its battery goes in until there's nothing more to hear.
part model, proofs/decline, proofs/playback

import ./presses { Schedule }
import ./sound { Sound }
import ./supervisor { Thresholds }
import ./supply { Supply }
import ./toy { Toy }
import ./units { Microvolts }

pub type Ending = dead | asleep | out_of_time

pub data Event { step: Size, kind: EventKind }
pub type EventKind = start(Microvolts) | reset(Microvolts) | press(button: Text, is_on: Bool)

// A playback pauses once it has this many events to hand over, so that they need little memory.
const events_per_batch = 256

pub type Playback {
  pub readonly toy: Toy,
  pub readonly schedule: Schedule,
  pub readonly max_steps: Size,
  pub readonly steps: Size = 0,
  pub readonly start: ProofOnly<Model>,
}
  claim @steps <= @max_steps
  claim not @start.toy.is_on and @start.events.is_empty()
  // It's where single steps would have led, and hasn't played past its ending.
  claim identical(@toy, @start.after(@steps).toy)
  claim identical(@schedule, @start.after(@steps).schedule)
  claim every step in 0..@steps { not @start.after(step).is_over() }
  claim every method {
    identical(@start, old @start) and @max_steps == old @max_steps
  }

pub fn Playback.new(take toy: Toy, take schedule: Schedule, max_steps: Size) -> Playback {
  proved require not toy.is_on

  claim identical(result.start, Model { toy, schedule })
  claim result.steps == 0 and result.max_steps == max_steps

  Playback { start: proof_only(Model { toy, schedule }), toy, schedule, max_steps }
}

pub spec fn Playback.events(self) -> [Event] { @start.after(@steps).events }

// Returns a copy whose time is up after this many more steps, if not before.
pub fn Playback.section(self, steps: Size) -> Playback {
  claim identical(result.start, @start) and result.steps == @steps
  claim result.max_steps == min(@max_steps, @steps + steps)

  Playback { ..self, max_steps: min(@max_steps, @steps + steps) }
}

// Why it has ended, if it has.
pub fn Playback.ending(self) -> Ending? {
  claim if result == :dead { @toy.is_dead() }
  claim if result == :asleep {
    @toy.is_on
      and @toy.sequencer.is_asleep
      and not @toy.is_pressed()
      and @schedule.pending().is_empty()
  }

  claim if result == :out_of_time { @steps == @max_steps }
  claim if result is none { @steps < @max_steps }
  claim (result is some(:dead | :asleep)) == @start.after(@steps).is_over()

  // Only the time limit can cut a sound off.
  claim if result is some(:dead | :asleep) { @toy.sound().is_blank() }

  is_still = @toy.motor.speed() == 0
  if is_still and @toy.is_dead() { return :dead }
  if is_still and @toy.sequencer.is_asleep and @schedule.is_empty() { return :asleep }
  if @steps >= @max_steps { :out_of_time } else { none }
}

// Whether playing it out takes this many steps, ends for this reason, and leaves this supply.
pub spec fn Playback.ends_with(self, steps: Size, ending: Ending, supply: Supply) -> Bool {
  end = @start.after(steps)
  is_true = match ending {
    :dead => end.is_over() and end.toy.is_dead()
    :asleep => end.is_over() and end.toy.sequencer.is_asleep and end.schedule.pending().is_empty()
    :out_of_time => not end.is_over() and steps == @max_steps
  }

  is_true
    and steps <= @max_steps
    and identical(supply, end.toy.supply)
    and every step in 0..steps { not @start.after(step).is_over() }
}

// Plays up to this many steps, and returns their events. It's quicker than `listen`.
pub fn Playback.watch(edit self, steps: Size) -> List<Event> {
  claim never panics
  claim @events() == (old self).events() + result
  claim old @steps <= @steps <= old @steps + steps
  claim if steps > 0 and (old self).ending() is none { @steps > old @steps }

  var no_sounds = List<Sound>()
  @play(steps, edit no_sounds)
}

// Plays up to a step for each of the sounds, and returns how many it has set.
pub fn Playback.listen(edit self, edit sounds: [Sound]) -> Size {
  claim never panics
  claim result <= sounds.size and @steps == old @steps + result
  claim if sounds.size > 0 and (old self).ending() is none { result > 0 }
  claim every at in 0..result { sounds[at] == @start.sound_of(old @steps + at) }

  first = @steps
  _ = @play(sounds.size, edit sounds)
  @steps - first
}

fn Playback.play(edit self, steps: Size, edit sounds: [Sound]) -> List<Event> {
  claim terminates
  claim old @steps <= @steps <= old @steps + steps
  claim if steps > 0 and (old self).ending() is none { @steps > old @steps }
  claim @events() == (old self).events() + result
  claim @was_heard_in(sounds, old @steps)

  first = @steps
  end = min(first + steps, @max_steps)
  var events = List<Event>()
  while @steps < end and @ending() is none and events.size < events_per_batch {
    // So far, it has the model's sounds and events.
    invariant @was_heard_in(sounds, first) and @events() == (old self).events() + events

    heard = min(@steps - first, sounds.size)
    @advance(end, edit sounds[heard..], edit events)
  }

  events
}

// Makes the presses that are due, and runs the toy until something happens or it reaches `end`.
inline fn Playback.advance(edit self, end: Size, edit sounds: [Sound], edit events: List<Event>) {
  proved require @steps < end <= @max_steps, @ending() is none

  claim never panics
  claim old @steps < @steps <= end
  claim @was_heard_in(sounds, old @steps)
  claim (old events).is_prefix_of(events)
    and @events() == (old self).events() + events[old events.size..]

  spec first = @steps
  spec pressed = @start.after(first).pressed(first)
  was_on = @toy.is_on
  while @schedule.take_due(@steps) is some(due) {
    spec now = Model {
      toy: @toy,
      schedule: @schedule,
      events: (old self).events() + events[old events.size..],
    }

    invariant (old events).is_prefix_of(events) and @toy.is_on == was_on
    invariant identical(now.pressed(first), pressed)
    decreases @schedule.backlog(@steps)

    @toy.press(due.address)
    events.push(Event { step: @steps, kind: :press(due.press.button, was_on) })
  }

  prove identical(@toy, pressed.toy) and identical(@schedule, pressed.schedule)
  prove pressed.events == (old self).events() + events[old events.size..]
  until = min(end, @schedule.next_step() else end)
  count = @toy.run(until - @steps, edit sounds)
  prove count == 1 or not pressed.is_over()
  proof skip_to(@start, first, count)
  proof skip_over(@start, first, count)
  proof skipped_sounds(@start, first, count)
  @steps += count
  if @toy.is_on != was_on {
    kind: EventKind = if @toy.is_on { :start(@toy.voltage) } else { :reset(@toy.voltage) }
    events.push(Event { step: @steps - 1, kind })
  }
}
