// The simulation's units. They're chosen so that its arithmetic needs no scale factors:
// microamps times microseconds, and microfarads times microvolts, are both picocoulombs.

pub const sample_rate = 48_000

// Every part of the toy moves on together, one step at a time.
pub const step_micros = 500
pub const steps_per_second = 1_000_000 / step_micros
pub const samples_per_step = sample_rate / steps_per_second

// Three fresh 1.5 V cells.
pub const full_voltage = 4_500_000

pub type Microvolts = Int where 0 <= it <= full_voltage

// This is far more than the largest battery holds.
pub type Picocoulombs = Int where 0 <= it <= 1 << 60

// The numbers that people write have up to three decimal places.
pub type Thousandths = Decimal(3)
pub type Seconds = Thousandths where 0 <= it <= 1_000_000_000

pub fn steps_in(seconds: Seconds) -> Int {
  claim result * step_micros == seconds.units * 1000

  seconds.units * steps_per_second / 1000
}
