// A small DC motor that turns a cam through gears. It gulps current as it starts, and the cam makes
// its load rise and fall on every turn, which is what puts the wobble in a tired toy's voice.
import ./supply { Microamps }
import ./units { Microvolts, samples_per_step }

const winding_ohms = 24

// Each load is given as the current that it takes to overcome it.
const friction_microamps = 8000
const cam_microamps = 24_000
const drag_ohms = 500

// This much spare current speeds it up by one microvolt of back EMF in a step.
const inertia_microamps = 12

// The cam turns about once a second for each volt of back EMF.
const microvolts_per_speed = 11

pub type Motor {
  // The voltage that it generates by turning, which is in proportion to its speed.
  back_emf: Microvolts = 0,
  // The cam's position, which wraps once a turn.
  pub readonly angle: u32 = 0,
}

pub fn Motor.new() -> Motor { Motor {} }

// How far the angle moves in one sample.
pub fn Motor.speed(self) -> u32 { u32(@back_emf) / microvolts_per_speed }

pub fn Motor.is_at_rest(self) -> Bool { @back_emf == 0 }

// If this is false, it will still be turning after another step.
pub fn Motor.is_about_to_stop(self) -> Bool {
  @back_emf < (friction_microamps + cam_microamps) / inertia_microamps + 2 * microvolts_per_speed
}

pub spec fn Motor.current_at(self, voltage: Microvolts) -> Int {
  if voltage > @back_emf { (voltage - @back_emf) / winding_ohms } else { 0 }
}

// Runs for one step, and returns the current that it draws. With no voltage it coasts. Its driver
// conducts only one way, so it never charges the capacitor.
pub inline fn Motor.run(edit self, voltage: Microvolts) -> Microamps {
  claim result == (old self).current_at(voltage)
  claim if voltage == 0 { result == 0 }
  claim if voltage == 0 and (old self).is_at_rest() { self == old self }
  claim if voltage == 0 { @speed() <= max((old self).speed() - 1, 0) }
  claim if not (old self).is_about_to_stop() { (old self).speed() > 0 and @speed() > 0 }

  @angle +%= @speed() * samples_per_step
  current = max(voltage - @back_emf, 0) / winding_ohms
  load = friction_microamps + cam_load(@angle) + Int(u32(@back_emf) / drag_ohms)

  // Friction can stop it, but can't turn it backward.
  @back_emf = max(@back_emf + (current - load) / inertia_microamps, 0)
  current
}

pub spec fn Motor.after(self, voltage: Microvolts) -> Motor {
  var next = self
  _ = next.run(voltage)
  next
}

// Rises through the first half of a turn, and falls through the second.
fn cam_load(angle: u32) -> Int { (Int(i32.wrap(angle)).abs() * cam_microamps) >> 31 }
