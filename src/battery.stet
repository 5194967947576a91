// A battery with two stores of charge. Only the ready store feeds the toy and sets the voltage. The
// reserve seeps into it slowly, which is why a flat battery seems to recover when it rests.
import ./units { Microvolts, Picocoulombs }

// The largest is a set of good AA cells.
pub type MicroampHours = Int where 1 <= it <= 3_000_000
pub type Ohms = Int where 1 <= it <= 1000

// How full a store is, in millionths.
pub const full = 1_000_000
pub type Fill = Int where 0 <= it <= full

const picocoulombs_per_microamp_hour = 3_600_000_000

// In a rested battery, one part in this many is ready.
const parts = 1 << parts_bits
const parts_bits = 2

// What each microamp-hour of capacity adds to one millionth of the ready store.
const ready_grain = picocoulombs_per_microamp_hour / parts / full

// The time constant of recovery, which is 4,096 steps, or about two seconds.
const recovery_bits = 12

// A flat battery's resistance is this many times a fresh one's.
const flat_resistance_factor = 20

pub data Condition { capacity: MicroampHours, fill: Fill, fresh_resistance: Ohms }

pub type Battery {
  pub readonly capacity: MicroampHours,
  pub readonly fresh_resistance: Ohms,
  // The reserve is whatever part of the total isn't ready.
  total: Picocoulombs,
  pub readonly ready: Picocoulombs,
}
  claim @total <= @capacity * picocoulombs_per_microamp_hour
  // The ready store is never fuller than the reserve, so resting can only raise the voltage.
  claim @ready * parts <= @total

// Returns a rested battery.
pub fn Battery.new(condition: Condition) -> Battery {
  claim result.charge() == condition.capacity * condition.fill * 3600

  ready = condition.capacity * ready_grain * condition.fill
  Battery {
    capacity: condition.capacity,
    fresh_resistance: condition.fresh_resistance,
    total: ready * parts,
    ready,
  }
}

// The same battery after it has given this much, from either store, and then had a long rest.
pub fn Battery.rested_after(self, given: Picocoulombs) -> Battery {
  require given <= @total

  claim result.charge() == @charge() - given
  claim result.is_rested()

  total = @total - given
  Battery { ..self, total, ready: total / parts }
}

// Whether more rest would change nothing.
pub spec fn Battery.is_rested(self) -> Bool { identical(@after_seeping(), self) }

pub fn Battery.charge(self) -> Picocoulombs { @total }

// The ready charges that give the same voltage and resistance as now: from the first, up to but not
// including the second.
pub inline fn Battery.steady_range(self) -> (Int, Int) {
  grain = @capacity * ready_grain
  lowest = fill_of(@ready, @capacity) * grain
  (lowest, lowest + grain)
}

// Whether `steady_range` and `voltage` give these for some ready charge.
pub spec fn Battery.has_steady_range(self, lowest: Int, limit: Int, voltage: Int) -> Bool {
  grain = @capacity * ready_grain
  fill = lowest / grain
  0 <= fill <= full
    and lowest == fill * grain
    and limit == lowest + grain
    and voltage == voltage_at(fill)
}

pub proof fn is_steady_in_range(battery: Battery, lowest: Int, limit: Int, voltage: Int) {
  require battery.has_steady_range(lowest, limit, voltage), lowest <= battery.ready < limit

  claim battery.voltage() == voltage and battery.milliohms() == battery.milliohms_with(lowest)
}

// The voltage with nothing connected.
pub fn Battery.voltage(self) -> Microvolts { voltage_at(fill_of(@ready, @capacity)) }

// The voltage that it would come back to after a long rest.
pub fn Battery.rested_voltage(self) -> Microvolts {
  claim result >= @voltage()

  voltage_at(fill_of(@charge() / parts, @capacity))
}

// What that would be after it gave this much more.
pub fn Battery.rested_voltage_after(self, given: Picocoulombs) -> Microvolts {
  voltage_at(fill_of(max(@total - given, 0) / parts, @capacity))
}

// The internal resistance, which climbs with the fourth power of how empty the ready store is.
pub fn Battery.milliohms(self) -> Int {
  claim 1000 * @fresh_resistance <= result <= 1000 * @fresh_resistance * flat_resistance_factor

  milliohms_at(fill_of(@ready, @capacity), @fresh_resistance)
}

// What that would be with this much ready.
pub spec fn Battery.milliohms_with(self, ready: Int) -> Int {
  milliohms_at((ready / (@capacity * ready_grain)).clamp(0, full), @fresh_resistance)
}

fn milliohms_at(fill: Fill, fresh_resistance: Ohms) -> Int {
  empty = full - fill
  squared = empty * empty / full
  wear = squared * squared / full
  fresh_resistance * (1000 + (flat_resistance_factor - 1) * wear / 1000)
}

// Lets one step's worth of the reserve seep into the ready store.
pub inline fn Battery.seep(edit self) {
  claim @charge() == (old self).charge()
  claim @rested_voltage() == (old self).rested_voltage()

  @ready = seeped(@total, @ready)
}

pub spec fn Battery.after_seeping(self) -> Battery {
  var next = self
  next.seep()
  next
}

// What `seep` makes of the ready charge. The flow is rounded up, which makes the stores come level
// in the end, so nothing waits for them forever.
pub inline fn seeped(total: Int, ready: Int) -> Int {
  ready - ((ready - (total >> parts_bits)) >> recovery_bits)
}

pub spec fn Battery.can_hold(self, total: Int, ready: Int) -> Bool {
  total <= @total and 0 <= ready * parts <= total
}

// The same battery at a later time.
pub inline fn Battery.holding(self, total: Int, ready: Int) -> Battery {
  require total <= @total, 0 <= ready <= total >> parts_bits

  Battery { ..self, total, ready }
}

// Takes out the charge that's wanted, or all that's ready if that's less, and returns the amount.
pub fn Battery.give(edit self, wanted: Picocoulombs) -> Picocoulombs {
  claim result == min(wanted, old @ready)
  claim @charge() == (old self).charge() - result
  claim @rested_voltage() <= (old self).rested_voltage()

  given = min(wanted, @ready)
  @ready -= given
  @total -= given
  given
}

fn fill_of(ready: Picocoulombs, capacity: MicroampHours) -> Fill {
  ready / (capacity * ready_grain)
}

// The discharge curve is three straight lines: a long slope, a knee and a final plunge.
fn voltage_at(fill: Fill) -> Microvolts {
  slope = 3_500_000 + fill
  knee = 2_900_000 + 3 * fill
  plunge = 28 * fill
  min(slope, min(knee, plunge))
}
