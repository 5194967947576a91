// All that can be heard of one step.
import ./clock { nominal_rate }
import ./tune { Voice, cycle }

// These two peaks add up to less than a sample can hold, so nothing clips.
pub const speaker_peak = 24_000
const motor_peak = 4096

// The faster the motor turns, the louder it is.
pub const speed_per_gain = 100

pub type Gain = u16 where it <= speaker_peak

// The clock's phase is that at the step's start.
pub data Sound {
  clock_phase: u16 = 0,
  rate: u16 where it <= nominal_rate = 0,
  gain: Gain = 0,
  voice: Voice = :square,
  pitch: u32 where it < cycle / 4 = 0,
  motor_speed: u32 where it <= motor_peak * speed_per_gain = 0,
}

// Whether it's silent, and moves neither the tone nor the motor on.
pub inline fn Sound.is_blank(self) -> Bool { (u32(@gain) | @pitch | @motor_speed) == 0 }
