// Turns each step of the toy into 24 samples of ordinary audio.
//
// Each sample adds the clock's rate to a phase accumulator, and each carry out of it is a tick that
// moves the tone generator on. The speaker holds its level between ticks, so a slow clock sounds
// coarse as well as low. A sample in which the clock ticks is the average of the two levels, by how
// long each lasted, since snapping the tick to a sample would add a jitter that no toy has.
import ./clock
import ./sound { Gain, Sound }
import ./units { samples_per_step }

// The output of an 8-bit DAC.
type Wave = i32 where -128 <= it <= 127

pub type Samples = [i16; samples_per_step]

pub type Mixer { tone_phase: u32 = 0, gain: Gain = 0, motor_angle: u32 = 0 }

pub fn Mixer.new() -> Mixer { Mixer {} }

pub simd fn Mixer.render(edit self, sound: Sound) -> Samples {
  var mix = [i32(0); samples_per_step]
  if @gain > 0 or sound.gain > 0 {
    mix = match sound.voice {
      :square => @speaker(sound, square)
      :pulse => @speaker(sound, pulse)
      :triangle => @speaker(sound, triangle)
      :saw => @speaker(sound, saw)
      :noise => @speaker(sound, noise)
    }
  }

  if sound.motor_gain() > 0 {
    for k in 0..samples_per_step {
      angle = @motor_angle +% sound.motor_speed *% u32(k)
      mix[k] += (motor_wave(angle) * sound.motor_gain()) >> 7
    }
  }

  ticks = (sound.clock_phase + Int(sound.rate) * samples_per_step) / clock.tick
  @tone_phase +%= u32(ticks * sound.pitch)
  @gain = sound.gain
  @motor_angle +%= sound.motor_speed * samples_per_step

  var samples = [i16(0); samples_per_step]
  for k in 0..samples_per_step { samples[k] = i16(mix[k]) }
  samples
}

// Works out each sample from the step's starting state alone, so that the loop becomes vector code.
inline fn Mixer.speaker(self, sound: Sound, wave: fn(u32) -> Wave) -> [i32; samples_per_step] {
  rate = u32(sound.rate)
  pitch = u32(sound.pitch)
  reciprocal = u32(1 << 24) / max(rate, 1)

  // The gain moves to its new value across the step, which would otherwise buzz at the step rate.
  gain_slope = (i32(sound.gain) - i32(@gain)) / samples_per_step

  var levels = [i32(0); samples_per_step]
  for k in 0..samples_per_step {
    accumulator = u32(sound.clock_phase) + rate * u32(k + 1)
    tone_phase = @tone_phase +% pitch *% (accumulator >> 16)
    since_tick = accumulator & 0xFFFF

    // How many 256ths of this sample came after the latest tick.
    share = if since_tick < rate { i32((since_tick *% reciprocal) >> 16) } else { 256 }
    before = wave(tone_phase -% pitch)
    level = before * 256 + (wave(tone_phase) - before) * share
    levels[k] = (level *% (i32(@gain) + gain_slope * i32(k + 1))) >> 15
  }

  levels
}

// Each wave takes a phase whose low 20 bits are its place in the cycle.
fn square(phase: u32) -> Wave {
  if place(phase) < 128 { 96 } else { -96 }
}

// The two levels average zero, so that a note doesn't begin with a thump.
fn pulse(phase: u32) -> Wave {
  if place(phase) < 64 { 126 } else { -42 }
}

fn triangle(phase: u32) -> Wave { 127 - i32((2 * place(phase) - 255).abs()) }

fn saw(phase: u32) -> Wave { place(phase) - 128 }

// A new random level, sixteen times a cycle.
fn noise(phase: u32) -> Wave {
  mixed = (phase >> 16) *% 0x9E37_79B1
  i32(((mixed ^ (mixed >> 15)) *% 0x85EB_CA6B) >> 24) - 128
}

fn place(phase: u32) -> i32 { i32((phase >> 12) & 255) }

// The whine of the gears, the buzz of the brushes, and some grit.
fn motor_wave(angle: u32) -> i32 {
  phase = angle >> 12
  (2 * triangle(phase *% 150) + saw(phase *% 30) + noise(phase *% 90)) >> 2
}
