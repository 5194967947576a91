// Runs a toy from the moment its battery goes in until there's nothing more to hear.
import ./presses { Schedule }
import ./sound { Sound }
import ./toy { Toy }
import ./units { Microvolts }

pub type Ending = dead | asleep | out_of_time

pub data Event { step: Int, kind: EventKind }
pub type EventKind = start(Microvolts) | reset(Microvolts) | press(button: Text, is_on: Bool)

pub data Playback { toy: Toy, schedule: Schedule, max_steps: Int, steps: Int = 0 }

// Why it has ended, if it has.
pub fn Playback.ending(self) -> Ending? {
  claim if result == :dead { @toy.is_dead() }

  is_still = @toy.motor.speed() == 0
  if is_still and @toy.is_dead() { return :dead }
  if is_still and @toy.sequencer.is_asleep and @schedule.is_empty() { return :asleep }
  if @steps >= @max_steps { :out_of_time } else { none }
}

// Plays up to this many steps, and calls `on_event` with each event. It's quicker than `listen`.
pub fn Playback.watch<E>(edit self, steps: Size, on_event: fn(Event) fails E) {
  var no_sounds = List<Sound>()
  @play(steps, edit no_sounds, on_event)
}

// Plays a step for each of the sounds, unless it ends first, and returns how many it has set.
pub fn Playback.listen(edit self, edit sounds: [Sound]) -> Size {
  first = @steps
  @play(sounds.size, edit sounds, on_event: _ => {})
  @steps - first
}

inline fn Playback.play<E>(
  edit self,
  steps: Size,
  edit sounds: [Sound],
  on_event: fn(Event) fails E,
) {
  claim identical(@toy.rom, old @toy.rom) and @toy.supply.initial == old @toy.supply.initial
  claim @toy.supply.stored() <= (old @toy.supply).stored()

  first = @steps
  end = min(first + steps, @max_steps)
  while @steps < end and @ending() is none {
    was_on = @toy.is_on
    while @schedule.take_due(@steps) is some(due) {
      @toy.press(due.address)
      on_event(Event { step: @steps, kind: :press(due.press.button, was_on) })
    }

    until = min(end, @schedule.next_step() else end)
    heard = min(@steps - first, sounds.size)
    @steps += @toy.run(until - @steps, edit sounds[heard..])
    if @toy.is_on != was_on {
      kind: EventKind = if @toy.is_on { :start(@toy.voltage) } else { :reset(@toy.voltage) }
      on_event(Event { step: @steps - 1, kind })
    }
  }
}
