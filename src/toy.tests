import sim
import ./battery { Battery, Condition }
import ./example_toys { any_twins, expect_same_state, greedy_tune, strong, toy_with, weak }
import ./supply { Microfarads, Part }

// Returns each part's average current over a second, to the nearest milliamp.
fn milliamps(source: Str) -> List<Int> {
  var toy = toy_with(source, strong)
  for _ in 0..2000 { toy.step() }
  Part.all.map(part => (toy.supply.drawn_by(part) + 500_000_000) / 1_000_000_000)
}

test "each action draws its own current" {
  expect milliamps("sleep") == [0, 0, 0, 0]
  expect milliamps("play -:9") == [3, 0, 0, 0]
  expect milliamps("fade off\nplay A4:9") == [3, 44, 0, 0]
  expect milliamps("fade off\nvolume 5\nplay A4:9") == [3, 15, 0, 0]
  expect milliamps("lamps 2\nplay -:9") == [3, 0, 22, 0]
  expect milliamps("motor on\nplay -:9") == [3, 0, 0, 49]
}

test "a load slows the tune" {
  steps = ["play -:2", "lamps 3\nplay -:2", "lamps 3\nmotor on\nplay -:2"].map(source => {
    var toy = toy_with(source, Condition { ..strong, fresh_resistance: 40 }), count = 0
    while not toy.sequencer.is_asleep {
      toy.step()
      count += 1
    }

    count
  })

  expect 2000 < steps[0] < steps[1] < steps[2]
}

test "a weak toy restarts from the top again and again, and then stays dead" {
  var toy = toy_with(greedy_tune, weak), starts = 0
  while not toy.is_dead() {
    was_on = toy.is_on
    toy.step()
    if toy.is_on and not was_on {
      starts += 1
      expect toy.voltage >= 2_400_000 and toy.sequencer.next_address <= 1
    }

    if was_on and not toy.is_on { expect toy.voltage < 1_600_000 }
  }

  expect starts > 10
  for _ in 0..60 * 2000 {
    toy.step()
    expect not toy.is_on
  }
}

test "the smallest capacitor can carry the heaviest load for a step" {
  voltage = 4_500_000
  var motor = Motor()
  heaviest = currents.running_chip(voltage)
    + currents.speaker(voltage, full_level)
    + currents.lamps(voltage, 3)
    + motor.run(voltage)
  expect heaviest * units.step_micros < voltage * 47
}

test "any toy runs without a panic" (
  rom: Rom,
  thresholds: Thresholds,
  condition: Condition,
  microfarads: Microfarads,
) {
  var toy = Toy(rom, thresholds, Supply(Battery(condition), microfarads))
  for _ in 0..500 { toy.step() }
}

fn Toy.run_for(edit self, steps: Int) {
  for _ in 0..steps { @step() }
}

const two_buttons = "sleep\nmotor on\nplay A4:9\nlamps 2\nplay A5:9"

test "a press wakes the chip, and another interrupts it" {
  var toy = toy_with(two_buttons, strong)
  toy.run_for(100)
  expect toy.sequencer.is_asleep

  toy.press(1)
  toy.run_for(10)
  expect toy.sequencer.is_motor_on and toy.sequencer.lamps == 0

  toy.press(3)
  toy.run_for(10)
  expect not toy.sequencer.is_motor_on and toy.sequencer.lamps == 2
}

test "a press is lost unless the chip has power within a tenth of a second" {
  // The capacitor takes 76 ms to reach the higher threshold through 100 ohms, and 114 through 150.
  (ohms, is_seen) = each((100, true), (150, false))
  var toy = toy_with(two_buttons, Condition { ..strong, fresh_resistance: ohms })
  toy.press(3)
  toy.run_for(400)
  expect toy.is_on and toy.sequencer.is_asleep == not is_seen
}

test "any toy takes the same steps as the plain model" (press_at: u8) {
  var (toy, plain) = any_twins()
  for step in 0..2000 {
    if step == 4 * Int(press_at) {
      toy.press(3)
      plain.press(3)
    }

    toy.step()
    plain.step()
    expect_same_state(toy, plain)
  }
}

test "running in stretches gives the same steps and sounds, and stops at every change" (room: u8) {
  var (toy, plain) = any_twins()
  var stepped = copy toy, sounds = List.filled(1 + Int(room), Sound {}), steps = 0
  while steps < 3000 {
    if Sim.below(40) == 1 {
      toy.press(3)
      plain.press(3)
      stepped.press(3)
    }

    before = outlook(toy)
    count = toy.run(sounds.size, edit sounds)
    for sound in sounds[..count] {
      expect outlook(stepped) == before
      stepped.step()
      plain.step()
      expect sound == stepped.sound() and sound.gain == plain.gain()
    }

    expect_same_state(toy, plain)
    expect toy.tone_phase == stepped.tone_phase
    steps += count
  }
}

// All that a playback looks at between steps.
fn outlook(toy: Toy) -> [Bool; 4] {
  is_idle = toy.sequencer.is_asleep or not toy.is_on
  [toy.is_on, toy.sequencer.is_asleep, toy.is_dead(), is_idle and toy.motor.speed() == 0]
}

// A stretch that gave up at once would keep all of its claims, and only be slow.
test "each kind of stretch takes many steps at a time" {
  (source, ohms, is_on, is_asleep) = each(
    ("play -:0.1\nlamps 3\nmotor on\nplay A4:9", 100, false, false),
    ("play -:0.1\nmotor on\nplay -", 1, true, true),
    ("play A4\nmotor on\nplay A4", 1, true, false),
  )
  is_turning = each(false, true)
  var toy = toy_with(source, Condition { ..strong, fresh_resistance: ohms })
  var no_sounds = List<Sound>(), longest = 0
  for _ in 0..1000 {
    kind = (toy.is_on, toy.sequencer.is_asleep, not toy.motor.is_at_rest())
    steps = toy.run(20, edit no_sounds)
    if kind == (is_on, is_asleep, is_turning) { longest = max(longest, steps) }
  }

  expect longest == 20
}
