fn one_milliamp_hour(fill: Fill) -> Battery {
  Battery(Condition { capacity: 1000, fill, fresh_resistance: 5 })
}

test "a milliamp-hour is 3.6 coulombs" {
  expect one_milliamp_hour(full).charge() == 3_600_000_000_000
  expect one_milliamp_hour(full / 4).charge() == 900_000_000_000
}

test "the voltage falls and the resistance climbs as it empties" {
  batteries = [full, full / 2, full / 10, 0].map(fill => one_milliamp_hour(fill))
  expect batteries.map(battery => battery.voltage()) == [4_500_000, 4_000_000, 2_800_000, 0]
  expect batteries.map(battery => battery.milliohms()) == [5000, 10_935, 67_325, 100_000]
}

test "it gives no more than is ready" {
  var battery = one_milliamp_hour(full)
  expect battery.give(1 << 60) == 900_000_000_000
  expect battery.give(1) == 0
  expect battery.voltage() == 0
}

test "a rest brings the voltage all the way back, with no new charge" {
  var battery = one_milliamp_hour(full)
  _ = battery.give(900_000_000_000)
  for _ in 0..60 * 2000 { battery.seep() }
  expect battery.voltage() == 4_250_000
  expect battery.rested_voltage() == 4_250_000
  expect battery.charge() == 2_700_000_000_000
}

test "skipping a rest leaves just the battery that a long one does" {
  given = each(0, 1, 47_000, 123_456_789_003, 900_000_000_000)
  var battery = one_milliamp_hour(full)
  expect battery.give(given) == given
  for _ in 0..60 * 2000 { battery.seep() }
  expect one_milliamp_hour(full).rested_after(given) == battery
}
