// Runs a toy from the moment its battery goes in until there's nothing more to hear.
import ./presses { Schedule }
import ./sound { Sound }
import ./toy { Toy }
import ./units { Microvolts }

pub type Ending = dead | asleep | out_of_time

pub data Event { step: Size, kind: EventKind }
pub type EventKind = start(Microvolts) | reset(Microvolts) | press(button: Text, is_on: Bool)

// A playback pauses once it has this many events to hand over, so that they need little memory.
const events_per_batch = 256

pub type Playback {
  pub readonly toy: Toy,
  pub readonly schedule: Schedule,
  pub readonly max_steps: Size,
  pub readonly steps: Size = 0,
}
  claim @steps <= @max_steps

pub fn Playback.new(take toy: Toy, take schedule: Schedule, max_steps: Size) -> Playback {
  Playback { toy, schedule, max_steps }
}

// Returns a copy whose time is up after this many more steps, if not before.
pub fn Playback.section(self, steps: Size) -> Playback {
  Playback { ..self, max_steps: min(@max_steps, @steps + steps) }
}

// Why it has ended, if it has.
pub fn Playback.ending(self) -> Ending? {
  claim if result == :dead { @toy.is_dead() }

  is_still = @toy.motor.speed() == 0
  if is_still and @toy.is_dead() { return :dead }
  if is_still and @toy.sequencer.is_asleep and @schedule.is_empty() { return :asleep }
  if @steps >= @max_steps { :out_of_time } else { none }
}

// Plays up to this many steps, and returns their events. It's quicker than `listen`.
pub fn Playback.watch(edit self, steps: Size) -> List<Event> {
  var no_sounds = List<Sound>()
  @play(steps, edit no_sounds)
}

// Plays up to a step for each of the sounds, and returns how many it has set.
pub fn Playback.listen(edit self, edit sounds: [Sound]) -> Size {
  first = @steps
  _ = @play(sounds.size, edit sounds)
  @steps - first
}

fn Playback.play(edit self, steps: Size, edit sounds: [Sound]) -> List<Event> {
  claim identical(@toy.rom, old @toy.rom) and @toy.supply.initial == old @toy.supply.initial
  claim @toy.supply.stored() <= (old @toy.supply).stored()

  first = @steps
  end = min(first + steps, @max_steps)
  var events = List<Event>()
  while @steps < end and @ending() is none and events.size < events_per_batch {
    heard = min(@steps - first, sounds.size)
    @advance(end, edit sounds[heard..], edit events)
  }

  events
}

// Makes the presses that are due, and runs the toy until something happens or it reaches `end`.
inline fn Playback.advance(edit self, end: Size, edit sounds: [Sound], edit events: List<Event>) {
  claim identical(@toy.rom, old @toy.rom) and @toy.supply.initial == old @toy.supply.initial
  claim @toy.supply.stored() <= (old @toy.supply).stored()
  proved require @steps < end <= @max_steps

  was_on = @toy.is_on
  while @schedule.take_due(@steps) is some(due) {
    @toy.press(due.address)
    events.push(Event { step: @steps, kind: :press(due.press.button, was_on) })
  }

  until = min(end, @schedule.next_step() else end)
  @steps += @toy.run(until - @steps, edit sounds)
  if @toy.is_on != was_on {
    kind: EventKind = if @toy.is_on { :start(@toy.voltage) } else { :reset(@toy.voltage) }
    events.push(Event { step: @steps - 1, kind })
  }
}
