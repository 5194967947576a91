// The chip's RC oscillator, and the phase accumulator that lays its ticks on the audio's samples.
import ./units { Microvolts, full_voltage, sample_rate, samples_per_step }

// The clock at full voltage, at which a tune plays as it's written.
pub const nominal_hertz = 36_000
pub const max_ticks_per_step = nominal_hertz * samples_per_step / sample_rate

// The accumulator counts in fractions of a tick. This is one whole tick.
pub const tick = 1 << tick_bits
const tick_bits = 16
pub const nominal_rate = tick * nominal_hertz / sample_rate

// The oscillator stops at this voltage.
pub const stall_voltage = 1_000_000

// How far the clock moves in one sample. It's less than a tick, so no sample holds two ticks.
pub type Rate = Int where 0 <= it <= nominal_rate
pub type Phase = Int where 0 <= it < tick
pub type StepTicks = Int where 0 <= it <= max_ticks_per_step

// The curve is a parabola that's flat at the top, so a slight sag is a slight warble and a deep one
// is a dive.
pub fn rate_at(voltage: Microvolts) -> Rate {
  claim if voltage == full_voltage { result == nominal_rate }
  claim (result == 0) == (voltage <= stall_voltage)

  span = full_voltage - stall_voltage
  sag = min(full_voltage - voltage, span)
  nominal_rate - nominal_rate * sag * sag / (span * span)
}

pub proof fn less_voltage_is_never_faster(lower: Microvolts, higher: Microvolts) {
  require lower <= higher

  claim rate_at(lower) <= rate_at(higher)
}

// A clock that ignored the voltage would never be faster either.
pub proof fn a_sag_always_slows_it(lower: Microvolts, higher: Microvolts) {
  require stall_voltage <= lower <= higher - 20_000

  claim rate_at(lower) < rate_at(higher)
}

pub type Oscillator { pub readonly phase: Phase = 0 }

pub fn Oscillator.new() -> Oscillator { Oscillator {} }

// How many times it would tick in the next step.
pub fn Oscillator.ticks_at(self, rate: Rate) -> StepTicks {
  claim result == (@phase + rate * samples_per_step) / tick

  (@phase + rate * samples_per_step) >> tick_bits
}

// Runs the clock for one step, and returns how many times it ticked.
pub fn Oscillator.run(edit self, rate: Rate) -> StepTicks {
  // What's left of a tick is carried over, so none is lost or invented.
  claim result * tick + @phase == old @phase + rate * samples_per_step
  claim result == (old self).ticks_at(rate)

  total = @phase + rate * samples_per_step
  @phase = total & (tick - 1)
  total >> tick_bits
}
