// The battery, the storage capacitor that it fills, and the bill for all that's drawn from them.
part feed

import ./battery { Battery }
import ./fraction { Fraction }
import ./units { Microvolts, Picocoulombs, full_voltage, step_micros }

// The smallest capacitor can carry everything in the toy for one step.
const min_microfarads = 47
pub type Microfarads = Int where min_microfarads <= it <= 1_000_000

// No part of the toy draws more than an amp.
pub type Microamps = Int where 0 <= it <= 1_000_000

pub type Part = chip | speaker | lamps | motor

pub data Loads {
  chip: Microamps = 0,
  speaker: Microamps = 0,
  lamps: Microamps = 0,
  motor: Microamps = 0,
}

pub type Supply {
  pub readonly microfarads: Microfarads,
  pub readonly initial: Picocoulombs,
  pub readonly battery: Battery,
  pub readonly capacitor: Picocoulombs,
  bills: [Picocoulombs; 4] = [0; 4],
  // A little more than 1 / `microfarads`, in 2^64ths.
  per_microfarad: u64,
  inflow: Inflow,
}
  // Every picocoulomb is accounted for.
  claim @battery.charge() + @capacitor + @bills.sum() == @initial
  claim @capacitor <= full_voltage * @microfarads
  // The shortcuts give the capacitor's true voltage, and the battery's true voltage and resistance.
  claim Int(@per_microfarad) == Int(u64.max_value()) / @microfarads + 1
  claim @inflow.is_right_for(@battery, @microfarads)

// Returns the supply at time 0, with the precharge given and the battery rested.
pub fn Supply.new(battery: Battery, microfarads: Microfarads, precharge: Microvolts = 0) -> Supply {
  require precharge * microfarads <= battery.charge()

  claim result.initial == battery.charge()
  claim every part: Part { result.drawn_by(part) == 0 }
  claim result.voltage() == precharge and result.battery.is_rested()

  capacitor = precharge * microfarads
  rested = battery.rested_after(capacitor)
  Supply {
    microfarads,
    initial: battery.charge(),
    battery: rested,
    capacitor,
    per_microfarad: u64.max_value() / u64(microfarads) + 1,
    inflow: Inflow(rested, microfarads),
  }
}

// The charge that hasn't been drawn yet.
pub spec fn Supply.stored(self) -> Int { @battery.charge() + @capacitor }

pub fn Supply.drawn_by(self, part: Part) -> Picocoulombs { @bills[Int(part)] }

// The voltage that the toy sees.
pub inline fn Supply.voltage(self) -> Microvolts {
  claim result == @capacitor / @microfarads

  @voltage_of(@capacitor)
}

// The toy will never see more than this, however long it rests.
pub fn Supply.best_voltage(self) -> Microvolts { max(@voltage(), @battery.rested_voltage()) }

// If this is true, `best_voltage` stays at least this high for as long as nothing is drawn.
pub fn Supply.is_sure_to_reach(self, voltage: Microvolts) -> Bool {
  claim if result { @best_voltage() >= voltage }

  @battery.rested_voltage_after(max(voltage * @microfarads - @capacitor, 0)) >= voltage
}

pub proof fn stays_sure_to_reach(supply: Supply, voltage: Microvolts) {
  spec next = supply.recharged()

  require supply.is_sure_to_reach(voltage), next.voltage() < voltage

  claim next.is_sure_to_reach(voltage)

  unfold supply.recharged()
  prove supply.capacitor <= next.capacitor < voltage * supply.microfarads
  prove next.stored() == supply.stored() and next.microfarads == supply.microfarads
}

// Charge keeps seeping or flowing until the best voltage is reached.
pub proof fn rest_never_stalls(supply: Supply) {
  spec next = supply.recharged()
  spec flow = supply.battery.charge() - next.battery.charge()
  spec seep = next.battery.ready + flow - supply.battery.ready

  claim flow >= 0 and seep >= 0
  claim flow + seep > 0 or next.voltage() == supply.best_voltage()

  unfold supply.recharged()
}

pub proof fn recharge_stays_in_bounds(supply: Supply) {
  claim supply.voltage() <= supply.recharged().voltage() <= supply.best_voltage()
}

// Lets the battery recover, and fill the capacitor through its own resistance, for one step.
pub inline fn Supply.recharge(edit self) {
  claim @stored() == (old self).stored()
  claim @bills == old @bills and @initial == old @initial
  claim @best_voltage() <= (old self).best_voltage()

  // The flow follows the battery as it is now, so what's kept in `inflow` is never out of date.
  claim @capacitor
    == old @capacitor + plain_flow((old @battery).after_seeping(), old @capacitor, @microfarads)

  @battery.seep()
  if not @inflow.suits(@battery.ready) { @inflow.update(@battery, @microfarads) }
  proof battery.is_steady_in_range(
    @battery, @inflow.lowest_ready, @inflow.ready_limit, @inflow.voltage,
  )

  // Nothing flows back into the battery. The share is rounded up, so that the capacitor reaches the
  // battery's voltage in the end.
  spec ceiling = max(@capacitor / @microfarads, @inflow.voltage)
  flow = @inflow.fraction.share_of(@inflow.level - @capacitor)
  prove @capacitor + flow < (ceiling + 1) * @microfarads
  @capacitor += @battery.give(flow)

  // It never overshoots. Without these steps, the proof needs a long search.
  prove @capacitor / @microfarads <= ceiling
}

spec fn plain_flow(battery: Battery, capacitor: Int, microfarads: Microfarads) -> Int {
  shortfall = max(battery.voltage() * microfarads - capacitor, 0)
  time_constant_micros = battery.milliohms() * microfarads / 1000
  min((shortfall * step_micros).ceil_div(time_constant_micros + step_micros), battery.ready)
}

// Draws a part's current from the capacitor for one step, and puts it on that part's bill.
pub fn Supply.draw(edit self, part: Part, current: Microamps) {
  spec due = min(current * step_micros, old @capacitor)
  claim @stored() == (old self).stored() - due
  claim every other: Part {
    @drawn_by(other) == (old self).drawn_by(other) + if other == part { due } else { 0 }
  }

  claim @initial == old @initial
  claim @best_voltage() <= (old self).best_voltage()

  charge = min(current * step_micros, @capacitor)
  @capacitor -= charge
  @bills[Int(part)] += charge
}

// The conversions never wrap. They're written this way to keep guards out of the stretches.
inline fn Supply.voltage_of(self, charge: Int) -> Microvolts {
  proved require 0 <= charge <= full_voltage * @microfarads

  claim never panics
  claim result == charge / @microfarads and result * min_microfarads <= charge

  proof long_reciprocal_is_exact(charge, @microfarads, Int(@per_microfarad))
  Int.wrap(u64.wrap(charge).mul_high(@per_microfarad))
}

proof fn long_reciprocal_is_exact(number: Int, divisor: Int, reciprocal: Int) {
  spec word = Int(u64.max_value()) + 1

  require divisor >= 1, reciprocal == (word - 1) / divisor + 1, 0 <= number < reciprocal - divisor

  claim number * reciprocal / word == number / divisor

  spec quotient = number / divisor
  spec product = divisor * reciprocal
  prove word <= product <= word + divisor
  prove quotient * product <= number * reciprocal <= (quotient + 1) * product - reciprocal
}

// How the battery fills the capacitor: each step makes up a fraction of what it lacks of `level`.
// That's slow to work out and seldom changes, so it's kept while the ready charge stays in a range.
type Inflow {
  lowest_ready: Int,
  ready_limit: Int,
  voltage: Microvolts,
  level: Picocoulombs,
  fraction: Fraction,
}

fn Inflow.new(battery: Battery, microfarads: Microfarads) -> Inflow {
  var inflow = Inflow {
    lowest_ready: 0,
    ready_limit: 0,
    voltage: 0,
    level: 0,
    fraction: Fraction(step_micros, step_micros),
  }

  inflow.update(battery, microfarads)
  inflow
}

spec fn Inflow.is_right_for(self, battery: Battery, microfarads: Microfarads) -> Bool {
  @fraction.numerator == step_micros
    and @level == @voltage * microfarads
    and battery.has_steady_range(@lowest_ready, @ready_limit, @voltage)
    and @fraction.denominator
      == battery.milliohms_with(@lowest_ready) * microfarads / 1000 + step_micros
}

inline fn Inflow.suits(self, ready: Int) -> Bool { @lowest_ready <= ready < @ready_limit }

inline fn Inflow.update(edit self, battery: Battery, microfarads: Microfarads) {
  proved require @fraction.numerator == step_micros

  claim @is_right_for(battery, microfarads) and @suits(battery.ready)

  (@lowest_ready, @ready_limit) = battery.steady_range()
  @voltage = battery.voltage()
  @level = @voltage * microfarads

  // This is a backward Euler step, so it can't overshoot however short the time constant is.
  time_constant_micros = battery.milliohms() * microfarads / 1000
  denominator = time_constant_micros + step_micros
  if denominator != @fraction.denominator { @fraction = Fraction(step_micros, denominator) }
}
