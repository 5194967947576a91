// Runs a toy from the moment its battery goes in until there's nothing more to hear.
import ./presses { Schedule }
import ./sound { Sound }
import ./toy { Toy }
import ./units { Microvolts }

// A batch is cut short at about this many events, so that a flood of them needs no more memory.
const events_per_batch = 2048

pub type Ending = dead | asleep | out_of_time

pub data Event { step: Int, kind: EventKind }
pub type EventKind = start(Microvolts) | reset(Microvolts) | press(button: Text, is_on: Bool)

// What happened in some steps in a row. Only the first `steps` of the sounds are in use.
pub type Batch { sounds: List<Sound>, steps: Size = 0, pub readonly events: List<Event> = [] }
  where steps <= sounds.size

pub fn Batch.new(max_steps: Size) -> Batch { Batch { sounds: List.filled(max_steps, Sound {}) } }

pub fn Batch.heard(self) -> [Sound] { @sounds[..@steps] }

pub data Playback { toy: Toy, schedule: Schedule, max_steps: Int, steps: Int = 0 }

// Why it has ended, if it has.
pub fn Playback.ending(self) -> Ending? {
  claim if result == :dead { @toy.is_dead() }

  is_still = @toy.motor.speed() == 0
  if is_still and @toy.is_dead() { return :dead }
  if is_still and @toy.sequencer.is_asleep and @schedule.is_empty() { return :asleep }
  if @steps >= @max_steps { :out_of_time } else { none }
}

// Plays the next steps, and puts them in the batch in place of what it had.
pub fn Playback.play(edit self, edit batch: Batch) {
  claim identical(@toy.rom, old @toy.rom) and @toy.supply.initial == old @toy.supply.initial

  batch.steps = 0
  batch.events.clear()
  while batch.steps < batch.sounds.size
      and batch.events.size < events_per_batch
      and @ending() is none {
    while @schedule.take_due(@steps) is some(due) {
      @toy.press(due.address)
      batch.events.push(Event { step: @steps, kind: :press(due.press.button, @toy.is_on) })
    }

    was_on = @toy.is_on
    until = min(@max_steps, @schedule.next_step() else @max_steps)
    room = min(until - @steps, batch.sounds.size - batch.steps)
    steps = @toy.run(edit batch.sounds[batch.steps..batch.steps + room])
    batch.steps += steps
    @steps += steps
    if @toy.is_on != was_on {
      kind: EventKind = if @toy.is_on { :start(@toy.voltage) } else { :reset(@toy.voltage) }
      batch.events.push(Event { step: @steps - 1, kind })
    }
  }
}
