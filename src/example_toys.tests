// Toys for the other tests to play with.
import sim
import ./assembler { assemble }
import ./battery { Battery, Condition, full }
import ./plain { PlainToy }
import ./presses { Press, Schedule }
import ./rom { Crossing, Rom }
import ./supervisor { Thresholds }
import ./supply { Part, Supply }
import ./toy { Toy }
import ./tune { Tune }

// This one holds its voltage for as long as any test runs.
pub const strong = Condition { capacity: 3_000_000, fill: full, fresh_resistance: 1 }

// This one is flat after a few seconds.
pub const weak = Condition { capacity: 30, fill: full, fresh_resistance: 10 }

pub const greedy_tune = """
  fade off
  lamps 3
  label again
  play A4:0.25
  motor on
  play A5:0.25
  jump again
  """

pub fn toy_with(source: Str, condition: Condition) -> Toy {
  thresholds = Thresholds { low: 1_600_000, high: 2_400_000 }
  Toy(Rom(assemble(source), []), thresholds, Supply(Battery(condition), 1000))
}

// Each press is written as it is after --press.
pub fn schedule_of(presses: [Text], tune: Tune) -> Schedule {
  Schedule(presses.map(text => Press.read(text) else panic("{text} should be a press")), tune)
}

// Makes up a toy with the buttons a and b, and its plain twin. Its notes are short and its battery
// is often tiny, so that a lot happens in a second.
pub fn any_twins() -> (Toy, PlainToy) {
  source = "label top\n{any_lines()}\nbutton a\n{any_lines()}\nbutton b\n{any_lines()}"
  crossings =
    List.filled_by(Sim.below(3), _ => Crossing { first: Sim.below(2), second: 2 + Sim.below(3) })
  rom = Rom(assemble(source), crossings)
  low = sim.one_of([1_600_000, 1, 1_000_000, 1 + Sim.below(4_000_000)])
  high = low + sim.one_of([400_000, 1, 1 + Sim.below(4_500_000 - low)])
  thresholds = Thresholds { low, high }
  microfarads = sim.one_of([47, 100, 2200, 47 + Sim.below(20_000), 1_000_000])
  condition = Condition {
    capacity: sim.one_of([1, 1 + Sim.below(100), 700, 150_000, 3_000_000]),
    fill: sim.one_of([full, Sim.below(full), Sim.below(full / 4)]),
    fresh_resistance: sim.one_of([1, 8, 1 + Sim.below(100), 1000]),
  }

  most = min(Battery(condition).charge() / microfarads, 4_500_000)
  precharge = if Sim.below(2) == 0 {
    0
  } else {
    sim.one_of([most, min(high, most), Sim.below(most + 1)])
  }

  toy = Toy(rom, thresholds, Supply(Battery(condition), microfarads, precharge))
  (toy, PlainToy(rom, thresholds, condition, microfarads, precharge))
}

fn any_lines() -> Text { List.filled_by(Sim.below(9), _ => any_line()).join("\n") }

fn any_line() -> Text {
  beats = sim.one_of(["0.01", "0.03", "0.1", "0.5"])
  match Sim.below(12) {
    0 => "voice {sim.one_of(["square", "pulse", "triangle", "saw", "noise"])}"
    1 => "fade {sim.one_of(["off", "slow", "fast"])}"
    2 => "volume {Sim.below(16)}"
    3 => "lamps {Sim.below(4)}"
    4 | 5 => "motor {sim.one_of(["on", "on", "off"])}"
    6 => "{sim.one_of(["sleep", "jump top", "jump b", "tempo 1000"])}"
    7 => "play -:{beats}"
    8 | 9 => "play C{Sim.below(9)}>B{Sim.below(9)}:{beats}"
    else => "play A{Sim.below(9)}:{beats}"
  }
}

pub fn expect_same_state(toy: Toy, plain: PlainToy) {
  expect (toy.is_on, toy.voltage, toy.rate) == (plain.is_on, plain.voltage, plain.rate)
  expect toy.is_dead() == plain.is_dead()
  expect toy.supply.battery.ready == plain.ready
  expect toy.supply.battery.charge() == plain.ready + plain.reserve
  expect toy.supply.capacitor == plain.capacitor
  for part in Part.all { expect toy.supply.drawn_by(part) == plain.bills[Int(part)] }
  expect toy.oscillator.phase == plain.phase
  expect toy.motor.angle == plain.angle and toy.motor.speed() == plain.motor_speed()
  expect toy.sequencer.next_address == plain.chip.next_address
  expect toy.sequencer.note_voice == plain.chip.note_voice
  expect toy.sequencer.pitch == plain.chip.pitch
  expect toy.sequencer.loudness() == plain.chip.loudness()
}
