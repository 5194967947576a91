// The whole circuit. Voltage sets the clock, the clock drives the sequencer, the sequencer switches
// the loads, and the loads pull the voltage down.
part stretches, proofs/stretches

import ./clock { Oscillator, Rate, StepTicks }
import ./currents
import ./motor { Motor }
import ./rom { Rom }
import ./sequencer { Level, Sequencer, full_level }
import ./sound { Gain, Sound, speaker_peak }
import ./supervisor { Thresholds }
import ./supply { Feed, Loads, Part, Supply }
import ./units { Microvolts, full_voltage, samples_per_step, step_micros, steps_per_second }

// A finger stays down for a tenth of a second, so a chip that starts in that time still sees it.
// The chip acts on each press only once, even if it restarts while the finger is down.
const press_steps = steps_per_second / 10

type HeldButton { address: u16, steps_left: Int where it > 0 }

pub type Toy {
  pub readonly rom: Rom,
  pub readonly thresholds: Thresholds,
  pub readonly supply: Supply,
  pub readonly oscillator: Oscillator = Oscillator(),
  pub readonly sequencer: Sequencer = Sequencer(),
  pub readonly motor: Motor = Motor(),
  // Where the tone generator is in its cycle. Unlike the sequencer, it outlasts a reset.
  pub readonly tone_phase: u32 = 0,
  pub readonly is_on: Bool = false,
  held_button: HeldButton? = none,
  // The voltage and the clock's rate during the latest step.
  pub readonly voltage: Microvolts = 0,
  pub readonly rate: Rate = 0,
}
  // A toy that's off is silent and dark, and has lost its place in the tune.
  claim if not @is_on { @rate == 0 and @sequencer == Sequencer() }
  claim if @is_on {
    @voltage >= @thresholds.low and @rate == clock.rate_at(@voltage)
  }

pub fn Toy.new(take rom: Rom, thresholds: Thresholds, supply: Supply) -> Toy {
  claim not result.is_on and identical(result.rom, old rom)
  claim result.thresholds == thresholds and identical(result.supply, supply)

  Toy { rom, thresholds, supply }
}

// Whether it's off, and no amount of rest would start it again.
pub fn Toy.is_dead(self) -> Bool { not @is_on and @supply.best_voltage() < @thresholds.high }

// Presses the button that starts at this address, and lets go of any other.
pub fn Toy.press(edit self, address: u16) {
  claim @is_same_but_for_button(old self)
  claim @held_button is some(button) and button.address == address

  @held_button = HeldButton { address, steps_left: press_steps }
}

pub spec fn Toy.is_pressed(self) -> Bool { @held_button is not none }

pub spec fn Toy.is_same_but_for_button(self, other: Toy) -> Bool {
  identical(self, Toy { ..other, held_button: @held_button })
}

pub fn Toy.step(edit self) {
  claim never panics

  // The thresholds are compared with the capacitor's voltage, before this step's loads draw on it.
  spec stored_before = (old @supply).stored()
  claim @voltage == (@supply.capacitor + stored_before - @supply.stored()) / @supply.microfarads
  claim @is_on == (@voltage >= if old @is_on { @thresholds.low } else { @thresholds.high })
  claim if (old self).is_dead() { @is_dead() }
  claim if @is_on { not @is_pressed() }

  // Resting neither makes charge nor loses it, and running always costs some.
  claim @supply.stored() <= stored_before
  claim (@supply.stored() == stored_before) == not @is_on

  // Each part is billed for its own current, and for less only if the capacitor runs out.
  claim every part: Part {
    billed = @supply.drawn_by(part) - (old @supply).drawn_by(part)
    due = @current_of(part, old @motor) * step_micros
    0 <= billed <= due and (billed == due or @supply.capacitor == 0)
  }

  // The sequencer and the tone get every whole tick, and the oscillator keeps what's left over.
  claim @oscillator.phase == ((old @oscillator).phase + @rate * samples_per_step) % clock.tick
  claim @tone_phase == old @tone_phase +% u32((old @oscillator).ticks_at(@rate) * @sequencer.pitch)
  spec pressed = (old @held_button).map(button => Sequencer.starting_at(button.address))
  spec chip = pressed else old @sequencer
  claim if @is_on {
    @sequencer == chip.after((old @oscillator).ticks_at(@rate), @rom)
  }

  // Until a new note begins, whatever is still heard has the voice that it had, and is no louder.
  claim if @sequencer.loudness() > 0
      and not chip.begins_note((old @oscillator).ticks_at(@rate), @rom) {
    @sequencer.note_voice == (old @sequencer).note_voice
      and @sequencer.loudness() <= (old @sequencer).loudness()
  }

  // Nothing that the toy does, with any wiring, changes the stored tune.
  claim identical(@rom, old @rom)
  claim @thresholds == old @thresholds
  claim @supply.initial == (old @supply).initial

  @supply.recharge()
  @voltage = @supply.voltage()
  @is_on = @thresholds.allow_power(@is_on, @voltage)
  if not @is_on {
    @rate = 0
    @sequencer = Sequencer()
    @held_button = still_held(@held_button, 1)
    _ = @motor.run(0)
    return
  }

  if @held_button.take() is some(button) { @sequencer = Sequencer.starting_at(button.address) }

  @rate = clock.rate_at(@voltage)
  ticks = @oscillator.run(@rate)
  @sequencer.run(ticks, @rom)
  @tone_phase +%= u32(ticks * @sequencer.pitch)

  @supply.draw(
    :chip,
    if @sequencer.is_asleep { currents.sleeping_chip } else { currents.running_chip(@voltage) },
  )
  @supply.draw(:speaker, currents.speaker(@voltage, @sequencer.loudness()))
  @supply.draw(:lamps, currents.lamps(@voltage, @sequencer.lamps))
  @supply.draw(:motor, @motor.run(if @sequencer.is_motor_on { @voltage } else { 0 }))
}

pub spec fn Toy.stepped(self) -> Toy {
  opaque

  claim result.has_wiring_of(self) and result.supply.stored() <= @supply.stored()
  claim result.is_on == (result.voltage >= if @is_on { @thresholds.low } else { @thresholds.high })
  claim if @is_dead() { result.is_dead() }
  claim if result.is_on { not result.is_pressed() }

  var next = self
  next.step()
  next
}

// The toy after this many calls of `step`.
pub spec fn Toy.after(self, steps: Int) -> Toy {
  claim result.has_wiring_of(self) and result.supply.stored() <= @supply.stored()

  if steps <= 0 { self } else { @after(steps - 1).stepped() }
}

pub spec fn Toy.has_wiring_of(self, other: Toy) -> Bool {
  identical(@rom, other.rom)
    and @thresholds == other.thresholds
    and @supply.initial == other.supply.initial
}

// What a part asked for in the latest step, given the motor as it was before that.
spec fn Toy.current_of(self, part: Part, motor: Motor) -> Int {
  if not @is_on { return 0 }
  match part {
    :chip => if @sequencer.is_asleep {
      currents.sleeping_chip
    } else {
      currents.running_chip(@voltage)
    }
    :speaker => currents.speaker(@voltage, @sequencer.loudness())
    :lamps => currents.lamps(@voltage, @sequencer.lamps)
    :motor => if @sequencer.is_motor_on { motor.current_at(@voltage) } else { 0 }
  }
}

// The sound of the step that it has just taken.
pub fn Toy.sound(self) -> Sound {
  claim never panics

  Sound {
    clock_phase: u16((@oscillator.phase - @rate * samples_per_step).floor_mod(clock.tick)),
    rate: u16(@rate),
    gain: gain_at(@voltage, @sequencer.loudness()),
    voice: @sequencer.note_voice,
    pitch: u32(@sequencer.pitch),
    motor_speed: @motor.speed(),
  }
}

pub spec fn Toy.next_sound(self) -> Sound {
  opaque

  @stepped().sound()
}

inline fn gain_at(voltage: Microvolts, loudness: Level) -> Gain {
  u16(voltage * loudness / (full_level * full_voltage / speaker_peak))
}

fn still_held(held_button: HeldButton?, steps: Size) -> HeldButton? {
  button = try held_button
  if button.steps_left > steps {
    HeldButton { ..button, steps_left: button.steps_left - steps }
  } else {
    none
  }
}
