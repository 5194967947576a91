import ./battery { Condition, full }

// The battery is so large that these tests hardly change its voltage or its resistance.
fn steady_supply(ohms: Int, microfarads: Microfarads) -> Supply {
  Supply(
    Battery(Condition { capacity: 3_000_000, fill: full, fresh_resistance: ohms }),
    microfarads,
  )
}

test "the capacitor is 63% full after one time constant" {
  var supply = steady_supply(100, 10_000)
  for _ in 0..2000 { supply.recharge() }
  expect supply.voltage() / 10_000 == 284
}

test "a steady load sags the voltage as Ohm's law says, whatever the capacitor" {
  var supply = steady_supply(10, each(47, 2200))
  for _ in 0..1000 {
    supply.draw(:motor, 100_000)
    supply.recharge()
  }

  expect (supply.voltage() - 3_500_000).abs() < 100
}

test "a part is billed for its current and its time" {
  var supply = steady_supply(1, 2200)
  for _ in 0..100 { supply.recharge() }
  for _ in 0..2000 {
    supply.recharge()
    supply.draw(:lamps, 30_000)
  }

  expect Part.all.map(part => supply.drawn_by(part)) == [0, 0, 30_000_000_000, 0]
}

test "a long rest reaches the best voltage exactly" {
  var supply = Supply(Battery(Condition { capacity: 20, fill: full, fresh_resistance: 10 }), 470)
  for _ in 0..1000 {
    supply.recharge()
    supply.draw(:motor, 100_000)
  }

  expect supply.voltage() < supply.best_voltage()
  for _ in 0..60 * 2000 { supply.recharge() }
  expect supply.voltage() == supply.best_voltage()
}

test "the books balance after any loads" (
  condition: Condition,
  microfarads: Microfarads,
  loads: List<(Part, Microamps)>,
) {
  var supply = Supply(Battery(condition), microfarads)
  for (part, current) in loads {
    supply.recharge()
    supply.draw(part, current)
  }

  drawn = Part.all.sum(part => supply.drawn_by(part))
  expect supply.battery.charge() + supply.capacitor + drawn == Battery(condition).charge()
}

test "a precharge above the battery's voltage is paid for, and doesn't flow back" {
  tired = Battery(Condition { capacity: 1000, fill: full / 10, fresh_resistance: 8 })
  var supply = Supply(tired, 40_000, precharge: 4_500_000)
  for _ in 0..2000 { supply.recharge() }
  expect (supply.voltage(), supply.capacitor) == (4_500_000, 180_000_000_000)
  expect (supply.battery.voltage(), supply.battery.charge()) == (1_400_000, 180_000_000_000)
}
