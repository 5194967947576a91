// Toys for the other tests to play with.
import ./assembler { assemble }
import ./battery { Battery, Condition, full }
import ./rom { Rom }
import ./supervisor { Thresholds }
import ./supply { Supply }
import ./toy { Toy }

// This one holds its voltage for as long as any test runs.
pub const strong = Condition { capacity: 3_000_000, fill: full, fresh_resistance: 1 }

// This one is flat after a few seconds.
pub const weak = Condition { capacity: 30, fill: full, fresh_resistance: 10 }

pub const greedy_tune = """
  fade off
  lamps 3
  label again
  play A4:0.25
  motor on
  play A5:0.25
  jump again
  """

pub fn toy_with(source: Str, condition: Condition) -> Toy {
  thresholds = Thresholds { low: 1_600_000, high: 2_400_000 }
  Toy(Rom(assemble(source), []), thresholds, Supply(Battery(condition), 1000))
}
