// Runs a toy from the moment its battery goes in until there's nothing more to hear.
import ./toy { Toy }

pub type Ending = dead | asleep | out_of_time

// What happened to the chip in a step.
pub type Event = start | reset

pub data Outcome { ending: Ending, steps: Int, toy: Toy }

pub data Playback { toy: Toy, max_steps: Int }

// Calls `watch` after every step, with the step's number. Every run gives the same steps.
pub inline fn Playback.run<E>(self, watch: fn(Int, Toy, Event?) fails E) -> Outcome {
  var toy = copy @toy, steps = 0
  loop {
    if ending_of(toy, is_time_up: steps >= @max_steps) is some(ending) {
      return Outcome { ending, steps, toy }
    }

    was_on = toy.is_on
    toy.step()
    watch(steps, toy, event_of(was_on, toy.is_on))
    steps += 1
  }
}

fn ending_of(toy: Toy, is_time_up: Bool) -> Ending? {
  claim if result == :dead { toy.is_dead() }

  is_still = toy.motor.speed() == 0
  if is_still and toy.is_dead() { return :dead }
  if is_still and toy.sequencer.is_asleep { return :asleep }
  if is_time_up { :out_of_time } else { none }
}

table event_of(was_on: Bool, is_on: Bool) -> Event? {
  false | true  => :start
  true  | false => :reset
  _     | _     => none
}
