// Turns each step of the toy into 24 samples of ordinary audio.
//
// Each sample adds the clock's rate to a phase accumulator, and each carry out of it is a tick that
// moves the tone generator on. The speaker holds its level between ticks, so a slow clock sounds
// coarse as well as low. A sample in which the clock ticks is the average of the two levels, by how
// long each lasted, since snapping the tick to a sample would add a jitter that no toy has.
//
// Steps are rendered 32 at a time, one in each lane of a vector, and in 16 bits wherever that's
// exact.
part proofs/mixer

import ./clock
import ./sound { Gain, Sound, speed_per_gain }
import ./toy { Toy }
import ./tune { Voice }
import ./units { samples_per_step }
import ./wav { bytes_per_sample }

pub const bytes_per_step = samples_per_step * bytes_per_sample

const lanes = 32
const group_samples = lanes * samples_per_step

type Samples = [i16; group_samples]

// The output of an 8-bit DAC.
type Wave = i16 where -128 <= it <= 127

// The gain and the voice are the latest step's.
pub type Mixer { tone_phase: u32 = 0, gain: Gain = 0, voice: Voice = :square, motor_angle: u32 = 0 }

// Returns the mixer as it would be after every step that the toy has taken so far.
pub fn Mixer.following(toy: Toy) -> Mixer {
  Mixer {
    tone_phase: toy.tone_phase,
    gain: toy.sound().gain,
    voice: toy.sound().voice,
    motor_angle: toy.motor.angle +% toy.motor.speed() * samples_per_step,
  }
}

// Moves on past one step's sound, by the ticks that the toy's oscillator makes in it.
pub spec fn Mixer.past(self, sound: Sound) -> Mixer {
  ticks = (Int(sound.clock_phase) + Int(sound.rate) * samples_per_step) / clock.tick
  Mixer {
    tone_phase: @tone_phase +% u32(ticks * sound.pitch),
    gain: sound.gain,
    voice: sound.voice,
    motor_angle: @motor_angle +% sound.motor_speed * samples_per_step,
  }
}

pub spec fn Mixer.after(self, sounds: [Sound], count: Int) -> Mixer {
  if 0 < count <= sounds.size { @after(sounds, count - 1).past(sounds[count - 1]) } else { self }
}

// The mixer counts the same ticks as the toy.
pub proof fn keeps_up_with(toy: Toy) {
  claim toy.next_sound().clock_phase == toy.oscillator.phase
    and toy.next_sound().rate == toy.stepped().rate
  claim Mixer.following(toy).past(toy.next_sound()) == Mixer.following(toy.stepped())

  unfold toy.stepped()
  prove toy.stepped().motor.angle == Mixer.following(toy).motor_angle
}

// Some steps side by side. Each has its sound, and the mixer's state at its start.
type Group {
  clock_phase: [u16; lanes] = [0; lanes],
  rate: [u16; lanes] = [0; lanes],
  voice: [u16; lanes] = [0; lanes],
  start_gain: [u16; lanes] = [0; lanes],
  end_gain: [u16; lanes] = [0; lanes],
  tone_phase: [u32; lanes] = [0; lanes],
  pitch: [u32; lanes] = [0; lanes],
  motor_angle: [u32; lanes] = [0; lanes],
  motor_speed: [u32; lanes] = [0; lanes],
}

spec fn Group.has_lane(self, k: Int, mixer: Mixer, sound: Sound) -> Bool {
  // A note dies away in its own voice, whatever silences it.
  falls_silent = mixer.gain > 0 and sound.gain == 0
  voice = if falls_silent { mixer.voice } else { sound.voice }
  0 <= k < lanes
    and (@clock_phase[k], @rate[k], @pitch[k]) == (sound.clock_phase, sound.rate, sound.pitch)
    and (@voice[k], @end_gain[k], @motor_speed[k]) == (code(voice), sound.gain, sound.motor_speed)
    and (@tone_phase[k], @start_gain[k], @motor_angle[k])
      == (mixer.tone_phase, mixer.gain, mixer.motor_angle)
}

// Writes the samples as a WAV file has them.
pub fn Mixer.render(edit self, sounds: [Sound], edit bytes: [u8]) {
  require bytes.size == sounds.size * bytes_per_step

  claim self == (old self).after(sounds, sounds.size)

  var group = Group {}, mix: Samples = [0; group_samples], spare: Samples = [0; group_samples]
  for first in 0..sounds.size by lanes {
    invariant self == (old self).after(sounds, min(first, sounds.size))

    end = min(first + lanes, sounds.size)
    proof after_two_parts(old self, sounds, first, end, end - first)
    edit out = bytes[first * bytes_per_step..end * bytes_per_step]
    if @gain == 0 and sounds[first..end].all(sound => sound.is_blank()) {
      proof blanks_change_only_the_voice(self, sounds[first..end], end - first)
      @voice = sounds[end - 1].voice
      out.fill(0)
      continue
    }

    @load(sounds[first..end], edit group)
    group.render(edit mix, edit spare, edit out)
  }
}

// `mix` and `spare` are scratch space. After an edit, see that `stet build -v` still lists a
// version of this for AVX-512, which is over twice as fast.
simd fn Group.render(self, edit mix: Samples, edit spare: Samples, edit bytes: [u8]) {
  require bytes.size <= group_samples * bytes_per_sample

  if any_bits(k => @start_gain[k] | @end_gain[k]) { @play_speaker(edit mix) } else { mix.fill(0) }
  if any_bits(k => @motor_speed[k]) { @add_motor(edit mix) }
  write_by_step(edit mix, edit spare, edit bytes)
}

// Puts the sounds in the group's first lanes, and moves on past them.
inline fn Mixer.load(edit self, sounds: [Sound], edit group: Group) {
  require sounds.size <= lanes

  claim self == (old self).after(sounds, sounds.size)
  claim every k, sound in sounds { group.has_lane(k, (old self).after(sounds, k), sound) }

  for k, sound in sounds {
    invariant self == (old self).after(sounds, k)

    // Whatever cuts a note off may also have changed the chip's voice.
    is_dying_away = @gain > 0 and sound.gain == 0
    group.clock_phase[k] = sound.clock_phase
    group.rate[k] = sound.rate
    group.voice[k] = code(if is_dying_away { @voice } else { sound.voice })
    group.start_gain[k] = @gain
    group.end_gain[k] = sound.gain
    group.tone_phase[k] = @tone_phase
    group.pitch[k] = sound.pitch
    group.motor_angle[k] = @motor_angle
    group.motor_speed[k] = sound.motor_speed

    ticks = (u32(sound.clock_phase) + u32(sound.rate) * samples_per_step) / clock.tick
    @tone_phase +%= ticks * sound.pitch
    @gain = sound.gain
    @voice = sound.voice
    @motor_angle +%= sound.motor_speed * samples_per_step
  }
}

// Whether this gives anything but 0 for some lane.
inline fn any_bits(bits_in: fn(Size) -> u32) -> Bool {
  var found: u32 = 0
  for k in 0..lanes { found |= bits_in(k) }
  found != 0
}

// Fills `mix` with every step's first sample, then every step's second, and so on.
inline fn Group.play_speaker(self, edit mix: Samples) {
  if any_bits(k => @voice[k] ^ @voice[0]) {
    _ = @play(edit mix, k => @voice[k])
    return
  }

  // A constant leaves the other voices' code out of the loop.
  _ = match Voice.all[@voice[0]] {
    :square => @play(edit mix, _ => code(:square))
    :pulse => @play(edit mix, _ => code(:pulse))
    :triangle => @play(edit mix, _ => code(:triangle))
    :saw => @play(edit mix, _ => code(:saw))
    :noise => @play(edit mix, _ => code(:noise))
  }
}

// For its claim, this returns each lane's final tone phase.
inline fn Group.play(self, edit mix: Samples, voice_in: fn(Size) -> u16) -> ProofOnly<Halves> {
  // The carries come to the ticks that `Mixer.load` counted, so the tone doesn't jump between
  // steps.
  claim every k in 0..lanes {
    ticks = (Int(@clock_phase[k]) + Int(@rate[k]) * samples_per_step) / clock.tick
    result.whole(k) == (@tone_phase[k] + ticks * @pitch[k]) % (1 << 32)
  }

  var since_tick = @clock_phase, tone = Halves(k => @tone_phase[k])
  pitch = Halves(k => @pitch[k])
  reciprocal = Halves(k => reciprocal_of(@rate[k]))
  var held = [i16(0); lanes], gain = [i16(0); lanes], gain_slope = [i16(0); lanes]
  for k in 0..lanes {
    held[k] = wave(voice_in(k), tone.high[k], tone.low[k])

    // The gain moves to its new value across the step, which would otherwise buzz at the step rate.
    gain[k] = i16(@start_gain[k])
    gain_slope[k] = (i16(@end_gain[k]) - gain[k]) / samples_per_step
  }

  for sample in 0..samples_per_step {
    invariant every k in 0..lanes { @is_at(k, sample, since_tick[k], tone.whole(k)) }

    var row = [i16(0); lanes]
    for k in 0..lanes {
      invariant every lane in 0..lanes {
        @is_at(lane, if lane < k { sample + 1 } else { sample }, since_tick[lane], tone.whole(lane))
      }

      spec (was_since, was_tone) = (since_tick[k], tone.whole(k))
      since_tick[k] +%= @rate[k]
      has_ticked = since_tick[k] < @rate[k]
      low = if has_ticked { tone.low[k] +% pitch.low[k] } else { tone.low[k] }
      high = if has_ticked { tone.high[k] +% pitch.high[k] } else { tone.high[k] }
      tone.high[k] = if low < tone.low[k] { high +% 1 } else { high }
      tone.low[k] = low
      proof carry_is_a_tick(self, k, sample, was_since, was_tone)

      // How many 256ths of this sample came after its tick. With no tick it's nonsense, but then
      // the level hasn't changed.
      share = since_tick[k] *% reciprocal.high[k]
        +% high_half(u32(since_tick[k]) * u32(reciprocal.low[k]))
      next = wave(voice_in(k), tone.high[k], tone.low[k])
      level = held[k] *% 256 +% (next -% held[k]) *% i16.wrap(share)
      held[k] = next
      gain[k] +%= gain_slope[k]
      row[k] = scaled(level, gain[k])
    }

    for k in 0..lanes { mix[sample * lanes + k] = row[k] }
  }

  proof_only(tone)
}

// The whine of the gears, the buzz of the brushes, and some grit.
inline fn Group.add_motor(self, edit mix: Samples) {
  var angle = @motor_angle, doubled_gain = [i16(0); lanes]
  for k in 0..lanes { doubled_gain[k] = i16(@motor_speed[k] / speed_per_gain * 2) }

  for sample in 0..samples_per_step {
    var gears = [u16(0); lanes], brushes = [u16(0); lanes], grit = [u16(0); lanes]
    for k in 0..lanes {
      phase = angle[k] >> 12
      angle[k] +%= @motor_speed[k]
      gears[k] = high_half(phase *% (150 << 12))
      brushes[k] = high_half(phase *% (30 << 12))
      grit[k] = hash((phase *% 90) >> 16)
    }

    var row = [i16(0); lanes]
    for k in 0..lanes {
      level =
        (2 * triangle(top_byte(gears[k])) + saw(top_byte(brushes[k])) + saw(top_byte(grit[k]))) >> 2
      row[k] = i16((i32(level * 256) * i32(doubled_gain[k])) >> 16)
    }

    for k in 0..lanes { mix[sample * lanes + k] += row[k] }
  }
}

// Writes out as many steps as there's room for, each with its samples together. A step's number is
// the low five bits of an index into `mix`, and each pass moves one of them to the top.
inline fn write_by_step(edit mix: Samples, edit spare: Samples, edit bytes: [u8]) {
  require bytes.size <= group_samples * bytes_per_sample

  for _ in 0..2 {
    evens_then_odds(mix, edit spare)
    evens_then_odds(spare, edit mix)
  }

  evens_then_odds(mix, edit spare)
  for at in 0..bytes.size / bytes_per_sample {
    bytes.store_le16(at * bytes_per_sample, u16.wrap(spare[at]))
  }
}

inline fn evens_then_odds(from: Samples, edit to: Samples) {
  half = group_samples / 2
  for at in 0..half by lanes {
    var evens = [i16(0); lanes], odds = [i16(0); lanes]
    for k in 0..lanes {
      (evens[k], odds[k]) = (from[2 * at + 2 * k], from[2 * at + 2 * k + 1])
    }

    for k in 0..lanes { to[at + k] = evens[k] }
    for k in 0..lanes { to[half + at + k] = odds[k] }
  }
}

// A 32-bit number for each lane, as two rows of 16 bits.
type Halves { high: [u16; lanes], low: [u16; lanes] }

inline fn Halves.new(number: fn(Size) -> u32) -> Halves {
  claim every k in 0..lanes { result.whole(k) == number(k) }

  var high = [u16(0); lanes], low = [u16(0); lanes]
  for k in 0..lanes {
    whole = number(k)
    (high[k], low[k]) = (high_half(whole), u16.wrap(whole))
  }

  Halves { high, low }
}

spec fn Halves.whole(self, k: Int) -> Int {
  require 0 <= k < lanes

  Int(@high[k]) * (1 << 16) + @low[k]
}

inline fn high_half(number: u32) -> u16 { u16(number >> 16) }

inline fn top_byte(number: u16) -> CyclePoint { i16(number >> 8) }

// 2^24 / rate, rounded down. Vectors can only divide floats, whose rounding never reaches the next
// whole number here.
inline fn reciprocal_of(rate: u16) -> u32 {
  u32((F32(1 << 24) / F32(max(rate, 1))).to_int_clamped(0, 1 << 24))
}

// level * gain / 2^15, from the product's two halves.
inline fn scaled(level: i16, gain: i16) -> i16 {
  high = i16((i32(level) * i32(gain)) >> 16)
  (high <<% 1) | i16(u16.wrap(level *% gain) >> 15)
}

// A voice as a lane holds it.
inline fn code(voice: Voice) -> u16 { u16(Int(voice)) }

// How many 256ths of its cycle a wave has been through.
type CyclePoint = i16 where 0 <= it <= 255

// Takes the two halves of a phase, whose low 20 bits go around once a cycle.
inline fn wave(voice: u16, high: u16, low: u16) -> Wave {
  point = i16(((high & 15) << 4) | (low >> 12))
  if voice == code(:square) {
    if (high & 8) == 0 { 96 } else { -96 }
  } else if voice == code(:pulse) {
    // The two levels average zero, so that a note doesn't begin with a thump.
    if (high & 12) == 0 { 126 } else { -42 }
  } else if voice == code(:triangle) {
    triangle(point)
  } else if voice == code(:saw) {
    saw(point)
  } else {
    // A new random level, sixteen times a cycle.
    saw(top_byte(hash(high)))
  }
}

inline fn triangle(point: CyclePoint) -> Wave { 127 - i16((2 * point - 255).abs()) }

inline fn saw(point: CyclePoint) -> Wave { point - 128 }

inline fn hash(number: u32) -> u16 {
  mixed = number *% 0x9E37_79B1
  high_half((mixed ^ (mixed >> 15)) *% 0x85EB_CA6B)
}
