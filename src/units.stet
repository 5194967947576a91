// The simulation's units. They're chosen so that its arithmetic needs no scale factors:
// microamps times microseconds, and microfarads times microvolts, are both picocoulombs. The
// units that people write are here too, with their conversions.

pub const sample_rate = 48_000

// Every part of the toy moves on together, one step at a time.
pub const step_micros = 500
pub const steps_per_second = 1_000_000 / step_micros
pub const samples_per_step = sample_rate / steps_per_second

// Three fresh 1.5 V cells.
pub const full_voltage = 4_500_000

pub type Microvolts = Int where 0 <= it <= full_voltage

// This is far more than the largest battery holds.
pub type Picocoulombs = Int where 0 <= it <= 1 << 60

// The numbers that people write have up to three decimal places, apart from times.
pub type Thousandths = Decimal(3)

pub type Volts = Thousandths where 0 <= it <= 4.5
pub type ThresholdVolts = Thousandths where 0.001 <= it <= 4.5
pub type MilliampHours = Thousandths where 0.001 <= it <= 3000
pub type Percent = Thousandths where 0 <= it <= 100

// Their `units` are millivolts, microamp-hours, and thousandths of a percent.
pub fn microvolts_in(volts: Volts) -> Microvolts { volts.units * 1000 }
pub fn microamp_hours_in(capacity: MilliampHours) -> Int { capacity.units }
pub fn millionths_in(percent: Percent) -> Int { percent.units * 10 }

// The longest time that an option can give.
const max_seconds = 1_000_000_000
pub const max_time_in_steps = max_seconds * steps_per_second

// A time as the log writes it, which is a whole number of steps.
pub type Seconds = TenThousandths where 0 <= it <= max_seconds and it.units % units_per_step == 0
pub type TenThousandths = Decimal(4)
const units_per_step = 10_000 / steps_per_second

pub fn parse_seconds(text: Str) -> Seconds? { Seconds.of(try TenThousandths.read(text)) }

pub fn steps_in(seconds: Seconds) -> Int {
  claim result * step_micros == seconds.units * 100

  seconds.units / units_per_step
}

// A time that's an option's whole value. As plain Seconds, one with five decimal places would get
// cli's error, which doesn't say why.
pub data Length { seconds: Seconds }

pub Length is Shown {
  fn text(self) -> Text { "{@seconds}" }
}

pub Length is FromText {
  misfit = "must be 0 to {max_seconds}, in whole half milliseconds"

  fn read(text: Str) -> Length? { Length { seconds: try parse_seconds(text) } }
}
