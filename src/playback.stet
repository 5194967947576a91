// Runs a toy from the moment its battery goes in until there's nothing more to hear.
import ./presses { Schedule }
import ./toy { Toy }

pub type Ending = dead | asleep | out_of_time

pub type Event = start | reset | press(button: Text)

pub data Outcome { ending: Ending, steps: Int, toy: Toy }

pub data Playback { toy: Toy, schedule: Schedule, max_steps: Int }

// Calls `on_event` with each event and its step's number, and `on_step` after every step. Every run
// gives the same steps.
pub inline fn Playback.run<E>(
  self,
  on_event: fn(Event, Int, Toy) fails E,
  on_step: fn(Toy) fails E,
) -> Outcome {
  claim if succeeds {
    identical(result.toy.rom, @toy.rom) and result.toy.supply.initial == @toy.supply.initial
  }

  claim if succeeds and result.ending == :dead { result.toy.is_dead() }

  var toy = copy @toy, schedule = copy @schedule, steps = 0
  loop {
    if ending_of(toy, schedule, is_time_up: steps >= @max_steps) is some(ending) {
      return Outcome { ending, steps, toy }
    }

    while schedule.take_due(steps) is some(due) {
      toy.press(due.address)
      on_event(:press(due.press.button), steps, toy)
    }

    was_on = toy.is_on
    toy.step()
    if toy.is_on != was_on {
      on_event(if toy.is_on { :start } else { :reset }, steps, toy)
    }

    on_step(toy)
    steps += 1
  }
}

// How many steps it runs for.
pub fn Playback.length(self) -> Int {
  @run(on_event: (_, _, _) => {}, on_step: _ => {}).steps
}

fn ending_of(toy: Toy, schedule: Schedule, is_time_up: Bool) -> Ending? {
  is_still = toy.motor.speed() == 0
  if is_still and toy.is_dead() { return :dead }
  if is_still and toy.sequencer.is_asleep and schedule.is_empty() { return :asleep }
  if is_time_up { :out_of_time } else { none }
}
