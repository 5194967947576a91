import ./battery { Condition }
import ./samples { greedy_tune, strong, toy_with, weak }
import ./tune { Voice }

// The plain version, which adds to the accumulator and ticks the chip one sample at a time.
type PlainMixer { tone_phase: u32 = 0, gain: Int = 0, angle: u32 = 0 }

fn PlainMixer.render(edit self, sound: Sound) -> List<i16> {
  var accumulator: Int = sound.clock_phase, gain = @gain
  var output = List<i16>()
  for _ in 0..24 {
    var level = 256 * @dac(sound.voice)
    accumulator += sound.rate
    if accumulator >= 65_536 {
      accumulator -= 65_536
      @tone_phase +%= u32(sound.pitch)
      share = accumulator * ((1 << 24) / Int(sound.rate)) / 65_536
      level = level / 256 * (256 - share) + @dac(sound.voice) * share
    }

    gain += (sound.gain - @gain) / 24
    whine = Int(motor_wave(@angle)) * (sound.motor_speed / 100)
    output.push(i16((level * gain).floor_div(32_768) + whine.floor_div(128)))
    @angle +%= sound.motor_speed
  }

  @gain = sound.gain
  output
}

fn PlainMixer.dac(self, voice: Voice) -> Int {
  match voice {
    :square => square(@tone_phase)
    :pulse => pulse(@tone_phase)
    :triangle => triangle(@tone_phase)
    :saw => saw(@tone_phase)
    :noise => noise(@tone_phase)
  }
}

test "the mixer matches the plain version" (tone_phase: u32, sounds: List<Sound>) {
  var mixer = Mixer { tone_phase }, plain = PlainMixer { tone_phase }
  for sound in sounds { expect mixer.render(sound)[..] == plain.render(sound)[..] }
}

test "it matches through a toy's decline, and no tick is lost between steps" {
  var toy = toy_with("voice {each(Voice.all)}\n{greedy_tune}", weak)
  var mixer = Mixer(), plain = PlainMixer {}, accumulator = 0
  for _ in 0..3000 {
    toy.step()
    sound = toy.sound()
    expect sound.clock_phase == accumulator and mixer.motor_angle == toy.motor.angle
    expect mixer.render(sound)[..] == plain.render(sound)[..]
    accumulator = (accumulator + 24 * Int(sound.rate)) % 65_536
  }
}

// Returns one second of audio, from after the toy has settled.
fn listen(source: Str, condition: Condition) -> List<i16> {
  var toy = toy_with(source, condition), mixer = Mixer(), audio = List<i16>()
  for step in 0..3000 {
    toy.step()
    samples = mixer.render(toy.sound())
    if step >= 1000 { audio.extend(samples) }
  }

  audio
}

fn cycles_in(audio: [i16]) -> Int {
  var count = 0
  for at in 1..audio.size { count += Int(audio[at - 1] < 0 and audio[at] >= 0) }
  count
}

test "A4 is 440 Hz on a strong battery" {
  voice = each("square", "pulse", "triangle", "saw")
  expect (cycles_in(listen("voice {voice}\nfade off\nplay A4:9", strong)) - 440).abs() <= 1
}

test "a note that sags to 2.75 V is a fourth flat" {
  // The speaker and the chip together are about 95 ohms, so 60 more leave them 2.75 V of 4.5.
  audio = listen("fade off\nplay A4:9", Condition { ..strong, fresh_resistance: 60 })
  expect (cycles_in(audio) - 330).abs() <= 2
}

test "a rest is silent, and a motor isn't" {
  expect listen("lamps 3\nplay A4:0.1 -:9", strong).all(sample => sample == 0)
  expect listen("motor on\nplay -:9", strong).any(sample => sample > 1000)
}
