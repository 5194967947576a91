import sim
import ./battery { Condition }
import ./example_toys { any_twins, greedy_tune, strong, toy_with, weak }
import ./tune { Voice }
import ./wav_reader { decode_samples, largest_jump }

// The plain version, which adds to the accumulator and ticks the chip one sample at a time.
type PlainMixer { tone_phase: u32 = 0, gain: Int = 0, voice: Voice = :square, angle: u32 = 0 }

fn PlainMixer.render(edit self, sound: Sound) -> List<i16> {
  // As the speaker falls silent, it keeps the voice that was sounding.
  if sound.gain > 0 { @voice = sound.voice }

  var accumulator: Int = sound.clock_phase, gain = @gain
  var output = List<i16>()
  for _ in 0..24 {
    var level = 256 * @dac()
    accumulator += sound.rate
    if accumulator >= 65_536 {
      accumulator -= 65_536
      @tone_phase +%= u32(sound.pitch)
      share = accumulator * ((1 << 24) / Int(sound.rate)) / 65_536
      level = level / 256 * (256 - share) + @dac() * share
    }

    gain += (sound.gain - @gain) / 24
    whine = Int(motor_wave(@angle)) * (sound.motor_speed / 100)
    output.push(i16((level * gain).floor_div(32_768) + whine.floor_div(128)))
    @angle +%= sound.motor_speed
  }

  @gain = sound.gain
  output
}

fn PlainMixer.dac(self) -> Int {
  match @voice {
    :square => plain_square(@tone_phase)
    :pulse => plain_pulse(@tone_phase)
    :triangle => plain_triangle(@tone_phase)
    :saw => plain_saw(@tone_phase)
    :noise => plain_noise(@tone_phase)
  }
}

// Each wave takes a phase whose low 20 bits are its point in the cycle.
fn plain_square(phase: u32) -> i32 {
  if cycle_point(phase) < 128 { 96 } else { -96 }
}

fn plain_pulse(phase: u32) -> i32 {
  if cycle_point(phase) < 64 { 126 } else { -42 }
}

fn plain_triangle(phase: u32) -> i32 { 127 - i32((2 * cycle_point(phase) - 255).abs()) }

fn plain_saw(phase: u32) -> i32 { cycle_point(phase) - 128 }

// A new random level, sixteen times a cycle.
fn plain_noise(phase: u32) -> i32 {
  mixed = (phase >> 16) *% 0x9E37_79B1
  i32(((mixed ^ (mixed >> 15)) *% 0x85EB_CA6B) >> 24) - 128
}

fn cycle_point(phase: u32) -> i32 { i32((phase >> 12) & 255) }

// The whine of the gears, the buzz of the brushes, and some grit.
fn motor_wave(angle: u32) -> i32 {
  phase = angle >> 12
  (2 * plain_triangle(phase *% 150) + plain_saw(phase *% 30) + plain_noise(phase *% 90)) >> 2
}

fn Mixer.samples(edit self, sounds: [Sound]) -> List<i16> {
  var bytes = List.filled(sounds.size * 48, u8(0xAA))
  @render(sounds, edit bytes)
  decode_samples(bytes)
}

fn PlainMixer.samples(edit self, sounds: [Sound]) -> List<i16> {
  sounds.flat_map(sound => @render(sound))
}

test "the mixer matches the plain version" (tone_phase: u32, sounds: List<Sound>) {
  var mixer = Mixer { tone_phase }, plain = PlainMixer { tone_phase }
  for sound in sounds { expect mixer.samples([sound]) == plain.render(sound) }
  expect mixer.samples(sounds) == plain.samples(sounds)

  // Whole groups in one voice have loops of their own.
  if sounds.is_empty() { return }
  for voice in Voice.all {
    alike = List.filled_by(70, at => Sound { ..sounds[at % sounds.size], voice })
    expect mixer.samples(alike) == plain.samples(alike)
  }
}

test "it matches through a toy's decline, and no tick is lost between steps" {
  var toy = toy_with("voice {each(Voice.all)}\n{greedy_tune}", weak)
  var mixer = Mixer {}, plain = PlainMixer {}, accumulator = 0, sounds = List<Sound>()
  for _ in 0..3000 {
    toy.step()
    sound = toy.sound()
    expect sound.clock_phase == accumulator
    accumulator = (accumulator + 24 * Int(sound.rate)) % 65_536
    sounds.push(sound)
  }

  expect mixer.samples(sounds) == plain.samples(sounds)
  expect mixer == Mixer.following(toy)
}

// Mixes these steps all at once, and also as if a section began at each of them.
fn expect_plain_sound(take toy: Toy, steps: Size, press_at: fn(Int) -> u16?) {
  var plain = PlainMixer {}, sounds = List<Sound>(), expected = List<i16>()
  for step in 0..steps {
    var joining = Mixer.following(toy)
    if press_at(step) is some(address) { toy.press(address) }
    toy.step()

    audio = plain.render(toy.sound())
    expect joining.samples([toy.sound()]) == audio
    sounds.push(toy.sound())
    expected.extend(audio)
  }

  var mixer = Mixer {}
  expect mixer.samples(sounds) == expected
}

test "it matches for any toy and presses, wherever a section begins" (gap: u8) {
  (toy, _) = any_twins()
  expect_plain_sound(toy, 1000, step => if step % (1 + Int(gap)) == 0 {
    u16(Sim.below(9))
  } else {
    none
  })
}

test "it matches in each voice, whatever a button does first" {
  first = each("voice pulse", "voice saw", "play -", "play C5", "volume 0", "sleep")
  toy = toy_with("voice {each(Voice.all)}\nplay A4\n{first}\nplay C5:0.01", strong)
  expect_plain_sound(toy, 100, step => if step == 64 { 2 } else { none })
}

test "a toy whose notes are all soft never clicks, whatever cuts them off" (gap: u8) {
  silencer =
    sim.one_of(["sleep", "play -:0.01", "volume 0", "fade fast\nvoice triangle\nplay A2:3"])
  source = """
    voice {sim.one_of(Voice.all)}
    voice triangle
    fade off
    lamps 3
    play A2:{sim.one_of(["0.01", "0.1", "1"])}
    voice {sim.one_of(Voice.all)}
    {silencer}
    """

  condition = Condition { ..weak, capacity: 1 + Sim.below(30), fresh_resistance: 1 + Sim.below(60) }
  var toy = toy_with(source, condition), mixer = Mixer {}, sounds = List<Sound>()
  for _ in 0..4000 {
    if Sim.below(2 + 20 * Int(gap)) == 1 { toy.press(0) }
    toy.step()
    sounds.push(toy.sound())
  }

  // The wave moves by up to 375 in a sample, and the gain's ramp by up to 1,000.
  expect largest_jump(mixer.samples(sounds)) <= 1375
}

test "every rate's reciprocal is exact" {
  for rate in 1..=clock.nominal_rate { expect reciprocal_of(u16(rate)) == (1 << 24) / rate }
}

// Returns one second of audio, from after the toy has settled.
fn listen(source: Str, condition: Condition) -> List<i16> {
  var toy = toy_with(source, condition), mixer = Mixer {}, sounds = List<Sound>()
  for _ in 0..3000 {
    toy.step()
    sounds.push(toy.sound())
  }

  copy mixer.samples(sounds)[24_000..]
}

fn cycles_in(audio: [i16]) -> Int {
  var count = 0
  for at in 1..audio.size { count += Int(audio[at - 1] < 0 and audio[at] >= 0) }
  count
}

test "A4 is 440 Hz on a strong battery" {
  voice = each("square", "pulse", "triangle", "saw")
  expect (cycles_in(listen("voice {voice}\nfade off\nplay A4:9", strong)) - 440).abs() <= 1
}

test "a note that sags to 2.75 V is a fourth flat" {
  // The speaker and the chip together are about 95 ohms, so 60 more leave them 2.75 V of 4.5.
  audio = listen("fade off\nplay A4:9", Condition { ..strong, fresh_resistance: 60 })
  expect (cycles_in(audio) - 330).abs() <= 2
}

test "a rest is silent, and a motor isn't" {
  expect listen("lamps 3\nplay A4:0.1 -:9", strong).all(sample => sample == 0)
  expect listen("motor on\nplay -:9", strong).any(sample => sample > 1000)
}

test "the loudest speaker and the fastest motor together don't clip" {
  loudest = Sound {
    rate: 49_152,
    gain: 24_000,
    voice: each(Voice.all),
    pitch: 12_816,
    motor_speed: 409_600,
  }

  var mixer = Mixer {}, plain = PlainMixer {}
  audio = mixer.samples(List.filled(500, loudest))
  expect audio == plain.samples(List.filled(500, loudest))
  expect audio.any(sample => sample > 20_000)
}
