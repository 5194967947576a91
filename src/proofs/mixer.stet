// Why the mixer loses no tick between groups, or within a lane.
part of mixer

proof fn after_two_parts(mixer: Mixer, sounds: [Sound], first: Int, end: Int, count: Int) {
  require 0 <= first, 0 <= count, first + count <= end <= sounds.size
  decreases count

  claim mixer.after(sounds, first).after(sounds[first..end], count)
    == mixer.after(sounds, first + count)

  if count > 0 { after_two_parts(mixer, sounds, first, end, count - 1) }
}

proof fn blanks_change_only_the_voice(mixer: Mixer, sounds: [Sound], count: Int) {
  require mixer.gain == 0, every sound in sounds { sound.is_blank() }

  claim Mixer { ..mixer.after(sounds, count), voice: mixer.voice } == mixer
}

// Whether these are a lane's clock phase and tone phase after so many samples.
spec fn Group.is_at(self, k: Int, samples: Int, since_tick: Int, tone: Int) -> Bool {
  opaque

  require 0 <= k < lanes

  elapsed = @clock_phase[k] + samples * @rate[k]
  since_tick == elapsed % clock.tick
    and tone == (@tone_phase[k] + elapsed / clock.tick * @pitch[k]) % (1 << 32)
}

proof fn carry_is_a_tick(group: Group, k: Int, samples: Int, since_tick: Int, tone: Int) {
  require 0 <= k < lanes, samples >= 0, group.is_at(k, samples, since_tick, tone)

  spec sum = since_tick + group.rate[k]
  claim group.is_at(
    k,
    samples + 1,
    sum % clock.tick,
    (tone + if sum >= clock.tick { Int(group.pitch[k]) } else { 0 }) % (1 << 32),
  )
}
