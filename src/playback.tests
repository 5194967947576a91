import sim
import ./battery { Battery, Condition }
import ./example_toys { any_twins, expect_same_state, greedy_tune, schedule_of, strong, toy_with }
import ./supervisor { Thresholds }
import ./supply { Supply }

fn play(take toy: Toy, max_steps: Int) -> Playback {
  var playback = Playback(toy, Schedule([], toy.rom.tune), max_steps)
  while playback.ending() is none { _ = playback.watch(max_steps) }
  playback
}

test "the motor is heard coasting to a stop after the toy falls asleep" {
  outcome = play(toy_with("motor on\nplay -", strong), 10_000)
  expect outcome.ending() == :asleep and outcome.steps > 2000 and outcome.toy.motor.speed() == 0
}

// If rounding left the voltage just short of a threshold that it could still reach, the toy would
// be neither running nor dead, and the playback would never end.
test "a decline comes to an end, even with thresholds at their extremes" {
  (low, high) = each((1, 2), (1, 4_500_000), (1_599_999, 1_600_000), (4_499_999, 4_500_000))
  battery = Battery(Condition { capacity: 1, fill: 1_000_000, fresh_resistance: each(1, 100) })
  rom = toy_with(greedy_tune, strong).rom
  toy = Toy(rom, Thresholds { low, high }, Supply(battery, 47))
  expect play(toy, 1_000_000).ending() == :dead
}

test "any playback has the plain model's events and ending" (batch_size: u8) {
  var (toy, plain) = any_twins()
  texts = ["a@0.{Sim.below(1000)}", "b@0.{Sim.below(100)}+0.{1 + Sim.below(999)}", "a@0+0.001"]
  var schedule = schedule_of(texts[..Sim.below(4)], toy.rom.tune)
  var playback = Playback(toy, schedule, Sim.below(5000)), events = List<Event>()
  while playback.ending() is none { events.append(playback.watch(1 + 4 * Int(batch_size))) }

  var expected = List<Event>(), step = 0
  while step < playback.max_steps {
    is_over = plain.is_dead() or (plain.chip.is_asleep and schedule.is_empty())
    if is_over and plain.motor_speed() == 0 { break }

    was_on = plain.is_on
    while schedule.take_due(step) is some(due) {
      plain.press(due.address)
      expected.push(Event { step, kind: :press(due.press.button, was_on) })
    }

    plain.step()
    if plain.is_on and not was_on { expected.push(Event { step, kind: :start(plain.voltage) }) }
    if was_on and not plain.is_on { expected.push(Event { step, kind: :reset(plain.voltage) }) }
    step += 1
  }

  expect playback.steps == step and events == expected
  expect_same_state(playback.toy, plain)
}
