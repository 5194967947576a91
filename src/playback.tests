import ./battery { Battery, Condition }
import ./samples { greedy_tune, strong, toy_with }
import ./supervisor { Thresholds }
import ./supply { Supply }

fn play(take toy: Toy, max_steps: Int) -> Playback {
  var playback = Playback { schedule: Schedule([], toy.rom.tune), toy, max_steps }
  var batch = Batch(100)
  while playback.ending() is none { playback.play(edit batch) }
  playback
}

test "the motor is heard coasting to a stop after the toy falls asleep" {
  outcome = play(toy_with("motor on\nplay -", strong), 10_000)
  expect outcome.ending() == :asleep and outcome.steps > 2000 and outcome.toy.motor.speed() == 0
}

// If rounding left the voltage just short of a threshold that it could still reach, the toy would
// be neither running nor dead, and the playback would never end.
test "a decline comes to an end, even with thresholds at their extremes" {
  (low, high) = each((1, 2), (1, 4_500_000), (1_599_999, 1_600_000), (4_499_999, 4_500_000))
  battery = Battery(Condition { capacity: 1, fill: 1_000_000, fresh_resistance: each(1, 100) })
  rom = toy_with(greedy_tune, strong).rom
  toy = Toy(rom, Thresholds { low, high }, Supply(battery, 47))
  expect play(toy, 1_000_000).ending() == :dead
}
