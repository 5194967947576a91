// Nearly all of a toy's steps come in long stretches in which it neither starts, resets nor fetches
// an instruction. Each kind of stretch gets a loop of its own, with only the parts that are moving.
part of toy

// Does the same as calling `step` up to `max_steps` times, and returns how many. It sets a sound
// for each step, as far as `sounds` goes. Only the last of the steps can switch the toy on or off,
// put it to sleep, leave it dead, or stop the motor of a toy that isn't playing.
pub inline fn Toy.run(edit self, max_steps: Size, edit sounds: [Sound]) -> Size {
  require max_steps > 0

  claim never panics
  claim 1 <= result <= max_steps
  claim identical(self, (old self).after(result))
  claim (old self).is_uneventful_for(result - 1)
  claim (old self).is_heard_in(sounds, result)
  claim if old @is_on and (old self).is_pressed() { result == 1 }

  steps = if @is_steady() { @run_stretch(max_steps - 1, edit sounds) } else { 0 }
  spec before = self
  proof stand_in_steps_alike(self, (old self).after(steps))
  @step()
  prove identical(self, before.stepped())
  set_sound(edit sounds, steps, @sound())
  steps + 1
}

// Whether nothing that a playback looks at between steps changes in this many.
pub spec fn Toy.is_uneventful_for(self, steps: Int) -> Bool {
  every step in 0..=steps { @after(step).looks_like(self) }
}

pub spec fn Toy.looks_like(self, other: Toy) -> Bool {
  is_playing = @is_on and not @sequencer.is_asleep
  @is_on == other.is_on
    and @sequencer.is_asleep == other.sequencer.is_asleep
    and @is_dead() == other.is_dead()
    and (is_playing or (@motor.speed() == 0) == (other.motor.speed() == 0))
}

// Whether these begin with the sounds of its next steps, as far as there's room.
pub spec fn Toy.is_heard_in(self, sounds: [Sound], steps: Int) -> Bool {
  every at in 0..min(steps, sounds.size) { sounds[at] == @after(at).next_sound() }
}

// Takes steps for as long as they're uneventful, and returns how many. It leaves `voltage` and
// `rate` as they were, for the step after it to set.
fn Toy.run_stretch(edit self, max_steps: Size, edit sounds: [Sound]) -> Size {
  proved require @is_steady()

  claim never panics
  claim result <= max_steps and @stands_for((old self).after(result))
  claim (old self).is_uneventful_for(result)
  claim (old self).is_heard_in(sounds, result)

  // Passing `is_turning` as a literal leaves the motor's code out of the loops that don't need it.
  is_turning = @sequencer.is_motor_on or not @motor.is_at_rest()
  match (@is_on, @sequencer.is_asleep, is_turning) {
    (false, _, false) => @stay_off(max_steps, edit sounds, is_turning: false)
    (false, _, true) => @stay_off(max_steps, edit sounds, is_turning: true)
    (true, true, false) => @stay_asleep(max_steps, edit sounds, is_turning: false)
    (true, true, true) => @stay_asleep(max_steps, edit sounds, is_turning: true)
    (true, false, false) => @keep_playing(max_steps, edit sounds, is_turning: false)
    (true, false, true) => @keep_playing(max_steps, edit sounds, is_turning: true)
  }
}

fn Toy.is_steady(self) -> Bool {
  if @is_on {
    @held_button is none and @voltage >= @lowest_steady_voltage()
  } else {
    @supply.is_sure_to_reach(@thresholds.high)
  }
}

// Above this the chip stays on, its clock runs, and even the smallest capacitor can pay for a step.
fn Toy.lowest_steady_voltage(self) -> Microvolts { max(@thresholds.low, clock.stall_voltage) }

inline fn Toy.stay_off(edit self, max_steps: Size, edit sounds: [Sound], is_turning: Bool) -> Size {
  proved require @is_steady(), not @is_on, is_turning or @motor.is_at_rest()

  claim never panics
  claim result <= max_steps and @stands_for((old self).after(result))
  claim (old self).is_uneventful_for(result)
  claim (old self).is_heard_in(sounds, result)

  high = @thresholds.high
  clock_phase = u16(@oscillator.phase)
  var feed = Feed(@supply), motor = @motor, steps: Size = 0
  while steps < max_steps {
    spec toy = (old self).after(steps)

    invariant (old self).is_uneventful_for(steps)
    invariant (old self).is_heard_in(sounds, steps)
    invariant identical(toy.supply, feed.supply()) and toy.motor == motor
    invariant is_turning or motor.is_at_rest()
    invariant toy.oscillator == @oscillator and toy.tone_phase == @tone_phase
    invariant not toy.is_on and toy.held_button == still_held(@held_button, steps)
    invariant toy.supply.is_sure_to_reach(high)

    offer = feed.offer() else break
    if offer.voltage >= high or (is_turning and motor.is_about_to_stop()) { break }

    proof step_while_off(toy)
    set_sound(edit sounds, steps, Sound {
      clock_phase,
      motor_speed: if is_turning { coast(edit motor) } else { 0 },
    })

    feed.accept(offer, Loads {})
    steps += 1
  }

  (@supply, @motor) = (feed.supply(), motor)
  @held_button = still_held(@held_button, steps)
  steps
}

inline fn Toy.stay_asleep(
  edit self,
  max_steps: Size,
  edit sounds: [Sound],
  is_turning: Bool,
) -> Size {
  proved require @is_steady(), @sequencer.is_asleep, is_turning or @motor.is_at_rest()

  claim never panics
  claim result <= max_steps and @stands_for((old self).after(result))
  claim (old self).is_uneventful_for(result)
  claim (old self).is_heard_in(sounds, result)

  lowest = @lowest_steady_voltage()
  var feed = Feed(@supply), motor = @motor, oscillator = @oscillator, steps: Size = 0
  while steps < max_steps {
    spec toy = (old self).after(steps)

    invariant (old self).is_uneventful_for(steps)
    invariant (old self).is_heard_in(sounds, steps)
    invariant identical(toy.supply, feed.supply()) and toy.motor == motor
    invariant is_turning or motor.is_at_rest()
    invariant toy.oscillator == oscillator and toy.tone_phase == @tone_phase
    invariant toy.is_on and toy.held_button is none and toy.sequencer == @sequencer

    offer = feed.offer() else break
    if offer.voltage < lowest or (is_turning and motor.is_about_to_stop()) { break }

    proof step_while_asleep(toy)
    rate = clock.rate_at(offer.voltage)
    motor_speed = if is_turning { coast(edit motor) } else { 0 }
    set_sound(edit sounds, steps, Sound {
      clock_phase: u16(oscillator.phase),
      rate: u16(rate),
      motor_speed,
    })

    _ = oscillator.run(rate)
    feed.accept(offer, Loads { chip: currents.sleeping_chip })
    steps += 1
  }

  (@supply, @motor, @oscillator) = (feed.supply(), motor, oscillator)
  steps
}

inline fn set_sound(edit sounds: [Sound], at: Size, sound: Sound) {
  if at < sounds.size { sounds[at] = sound }
}

// Returns its speed after a step with no power.
inline fn coast(edit motor: Motor) -> u32 {
  _ = motor.run(0)
  motor.speed()
}

inline fn Toy.keep_playing(
  edit self,
  max_steps: Size,
  edit sounds: [Sound],
  is_turning: Bool,
) -> Size {
  proved require @is_steady(), @is_on, not @sequencer.is_asleep
  proved require is_turning or (@motor.is_at_rest() and not @sequencer.is_motor_on)

  claim never panics
  claim result <= max_steps and @stands_for((old self).after(result))
  claim (old self).is_uneventful_for(result)
  claim (old self).is_heard_in(sounds, result)

  lowest = @lowest_steady_voltage()
  var motor = @motor, oscillator = @oscillator, sequencer = @sequencer, rate: Rate = @rate
  var feed = Feed(@supply), tone_phase = @tone_phase, steps: Size = 0
  while steps < max_steps {
    spec toy = (old self).after(steps)

    invariant (old self).is_uneventful_for(steps)
    invariant (old self).is_heard_in(sounds, steps)
    invariant identical(toy.supply, feed.supply()) and toy.motor == motor
    invariant is_turning or motor.is_at_rest()
    invariant toy.oscillator == oscillator and toy.tone_phase == tone_phase
    invariant toy.is_on and toy.held_button is none and toy.sequencer == sequencer

    offer = feed.offer() else break
    voltage = offer.voltage
    if voltage < lowest { break }

    likely_ticks = oscillator.ticks_at(rate)
    rate = clock.rate_at(voltage)
    ticks = corrected(likely_ticks, oscillator.ticks_at(rate))
    if not sequencer.hold(ticks) { break }

    proof step_while_on(toy)
    prove toy.stepped().sequencer == sequencer
    clock_phase = oscillator.phase
    _ = oscillator.run(rate)
    tone_phase +%= u32(ticks * sequencer.pitch)
    loudness = sequencer.loudness()
    loads = Loads {
      chip: currents.running_chip(voltage),
      speaker: currents.speaker(voltage, loudness),
      lamps: currents.lamps(voltage, sequencer.lamps),
      motor: if is_turning {
        motor.run(if sequencer.is_motor_on { voltage } else { 0 })
      } else {
        0
      },
    }

    set_sound(edit sounds, steps, Sound {
      clock_phase: u16(clock_phase),
      rate: u16(rate),
      gain: gain_at(voltage, loudness),
      voice: sequencer.note_voice,
      pitch: u32(sequencer.pitch),
      motor_speed: if is_turning { motor.speed() } else { 0 },
    })

    feed.accept(offer, loads)
    steps += 1
  }

  @supply = feed.supply()
  (@motor, @oscillator, @sequencer, @tone_phase) = (motor, oscillator, sequencer, tone_phase)
  steps
}

// Returns `truth`. The processor predicts that the loop won't run, and so goes ahead with the guess
// while the truth is still being worked out. An `if` would be compiled to a move that waits for it.
inline fn corrected(guess: StepTicks, truth: StepTicks) -> StepTicks {
  claim result == truth

  var ticks: StepTicks = guess
  while ticks != truth {
    decreases (ticks - truth).abs()

    if ticks < truth { ticks += 1 } else { ticks -= 1 }
  }

  ticks
}
