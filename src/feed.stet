// A supply during a stretch of steps. This is the program's busiest code, so it works on bare
// numbers and does the books at the end. Nothing here ever wraps, as the claims show. The wrapping
// operators only spare the guards, which would cost a twentieth of the program's time.
part of supply

pub type Feed {
  // The supply as the stretch found it, but for its inflow, which is kept up to date.
  start: Supply,
  total: Int,
  ready: Int,
  capacitor: Int,
  // Each part's current, added up over the steps so far.
  chip: Int = 0,
  speaker: Int = 0,
  lamps: Int = 0,
  motor: Int = 0,
}
  claim @total + @capacitor + (@chip + @speaker + @lamps + @motor) * step_micros == @start.stored()
  claim @chip >= 0 and @speaker >= 0 and @lamps >= 0 and @motor >= 0
  claim @start.battery.can_hold(@total, @ready)
  claim 0 <= @capacitor <= full_voltage * @start.microfarads

// A recharge that has been worked out but not made, and the voltage that it would give.
pub type Offer { seeped: Int, flow: Int, pub readonly voltage: Microvolts }

pub inline fn Feed.new(supply: Supply) -> Feed {
  claim identical(result.supply(), supply)

  Feed {
    start: supply,
    total: supply.battery.charge(),
    ready: supply.battery.ready,
    capacitor: supply.capacitor,
  }
}

// The supply as it is now, with its books done.
pub inline fn Feed.supply(self) -> Supply {
  claim never panics

  bills = @start.bills
  Supply {
    ..@start,
    battery: @start.battery.holding(@total, @ready),
    capacitor: @capacitor,
    bills: [
      bills[0] + @chip * step_micros,
      bills[1] + @speaker * step_micros,
      bills[2] + @lamps * step_micros,
      bills[3] + @motor * step_micros,
    ],
  }
}

// Works out the next step's recharge, or returns none if the battery can't keep up with it.
pub inline fn Feed.offer(edit self) -> Offer? {
  claim never panics
  claim identical(@supply().recharged(), (old self).supply().recharged())
  claim if result is some(offer) {
    @is_offering(offer) and offer.voltage == @supply().recharged().voltage()
  }

  seeped = battery.seeped(@total, @ready)
  if not @start.inflow.suits(seeped) {
    @start.inflow.update(@start.battery.holding(@total, seeped), @start.microfarads)
  }

  prove @start.inflow.level <= full_voltage * @start.microfarads
  flow = @start.inflow.fraction.share_of(@start.inflow.level - @capacitor)
  if flow > seeped { return none }

  prove 0 <= @capacitor + flow <= full_voltage * @start.microfarads
  Offer { seeped, flow, voltage: @start.voltage_of(@capacitor +% flow) }
}

pub spec fn Feed.is_offering(self, offer: Offer) -> Bool {
  inflow = @start.inflow
  offer.seeped == battery.seeped(@total, @ready)
    and inflow.suits(offer.seeped)
    and offer.flow == inflow.fraction.share_of(inflow.level - @capacitor)
    and 0 <= offer.flow <= offer.seeped
    and offer.voltage * min_microfarads
      <= @capacitor + offer.flow
      <= full_voltage * @start.microfarads
}

// Takes a step, which makes the recharge and then draws the loads.
pub inline fn Feed.accept(edit self, offer: Offer, loads: Loads) {
  proved require @is_offering(offer), loads.are_affordable_at(offer.voltage)

  claim never panics
  claim identical(@supply(), (old self).supply().recharged().drawn_on(loads))

  @total -%= offer.flow
  @ready = offer.seeped -% offer.flow
  @capacitor = @capacitor
    +% offer.flow
    -% (loads.lamps + loads.motor + loads.chip + loads.speaker) * step_micros
  @chip +%= loads.chip
  @speaker +%= loads.speaker
  @lamps +%= loads.lamps
  @motor +%= loads.motor
}

// Whether even the smallest capacitor could pay for a step of them.
pub spec fn Loads.are_affordable_at(self, voltage: Microvolts) -> Bool {
  (@chip + @speaker + @lamps + @motor) * step_micros <= voltage * min_microfarads
}

pub spec fn Supply.recharged(self) -> Supply {
  opaque

  var next = self
  next.recharge()
  next
}

pub spec fn Supply.drawn_on(self, loads: Loads) -> Supply {
  opaque

  var next = self
  next.draw(:chip, loads.chip)
  next.draw(:speaker, loads.speaker)
  next.draw(:lamps, loads.lamps)
  next.draw(:motor, loads.motor)
  next
}
