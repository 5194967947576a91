// Why a stretch takes the same steps as `Toy.step`.
part of toy

// Whether the next step can't tell the two apart. It sets `voltage` and `rate` before it reads
// them.
spec fn Toy.stands_for(self, other: Toy) -> Bool {
  @has_wiring_of(other)
    and identical(@supply.recharged(), other.supply.recharged())
    and @oscillator == other.oscillator
    and @sequencer == other.sequencer
    and @motor == other.motor
    and @tone_phase == other.tone_phase
    and @is_on == other.is_on
    and @held_button == other.held_button
}

proof fn stand_in_steps_alike(toy: Toy, other: Toy) {
  require toy.stands_for(other)

  claim identical(toy.stepped(), other.stepped())

  unfold toy.stepped()
  unfold other.stepped()
}

proof fn step_while_off(toy: Toy) {
  spec next = toy.stepped()

  require not toy.is_on, toy.supply.recharged().voltage() < toy.thresholds.high

  claim not next.is_on and identical(next.supply, toy.supply.recharged().drawn_on(Loads {}))
  claim next.oscillator == toy.oscillator and next.tone_phase == toy.tone_phase
  claim next.motor == toy.motor.after(0) and next.held_button == still_held(toy.held_button, 1)
  claim toy.next_sound()
    == Sound { clock_phase: u16(toy.oscillator.phase), motor_speed: next.motor.speed() }
  claim if toy.supply.is_sure_to_reach(toy.thresholds.high) {
    next.supply.is_sure_to_reach(toy.thresholds.high)
  }

  unfold toy.stepped()
  unfold toy.next_sound()
  prove identical(next.supply, toy.supply.recharged())
  if toy.supply.is_sure_to_reach(toy.thresholds.high) {
    supply.stays_sure_to_reach(toy.supply, toy.thresholds.high)
  }
}

proof fn step_while_on(toy: Toy) {
  spec next = toy.stepped()
  spec voltage = toy.supply.recharged().voltage()
  spec ticks = toy.oscillator.ticks_at(clock.rate_at(voltage))

  require toy.is_on, toy.held_button is none, voltage >= toy.thresholds.low

  claim next.is_on and next.voltage == voltage and next.held_button is none
  claim next.oscillator.phase == (toy.oscillator.phase + next.rate * samples_per_step) % clock.tick
  claim next.sequencer == toy.sequencer.after(ticks, toy.rom)
  claim next.tone_phase == toy.tone_phase +% u32(ticks * next.sequencer.pitch)
  claim next.motor == toy.motor.after(if next.sequencer.is_motor_on { voltage } else { 0 })
  claim identical(next.supply, toy.supply.recharged().drawn_on(Loads {
    chip: next.current_of(:chip, toy.motor),
    speaker: next.current_of(:speaker, toy.motor),
    lamps: next.current_of(:lamps, toy.motor),
    motor: next.current_of(:motor, toy.motor),
  }))

  claim toy.next_sound() == Sound {
    clock_phase: u16(toy.oscillator.phase),
    rate: u16(next.rate),
    gain: gain_at(voltage, next.sequencer.loudness()),
    voice: next.sequencer.note_voice,
    pitch: u32(next.sequencer.pitch),
    motor_speed: next.motor.speed(),
  }
}

proof fn step_while_asleep(toy: Toy) {
  spec next = toy.stepped()
  spec voltage = toy.supply.recharged().voltage()
  spec rate = clock.rate_at(voltage)

  require toy.sequencer.is_asleep, toy.held_button is none, voltage >= toy.thresholds.low

  claim next.is_on and next.held_button is none and next.motor == toy.motor.after(0)
  claim next.sequencer == toy.sequencer and next.tone_phase == toy.tone_phase
  claim next.oscillator.phase == (toy.oscillator.phase + rate * samples_per_step) % clock.tick
  claim identical(next.supply, toy.supply.recharged()
    .drawn_on(Loads { chip: currents.sleeping_chip }))
  claim toy.next_sound() == Sound {
    clock_phase: u16(toy.oscillator.phase),
    rate: u16(rate),
    motor_speed: next.motor.speed(),
  }

  step_while_on(toy)
  prove next.sequencer == toy.sequencer and next.sequencer.loudness() == 0
}
