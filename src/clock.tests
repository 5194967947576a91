fn hertz_at(voltage: Microvolts) -> Int {
  var oscillator = Oscillator(), ticks = 0
  for _ in 0..2000 { ticks += oscillator.run(rate_at(voltage)) }
  ticks
}

test "the clock slows gently at first, and then dives" {
  expect hertz_at(4_500_000) == 36_000
  expect hertz_at(4_150_000) == 35_640
  expect hertz_at(2_750_000) == 27_000
  expect hertz_at(1_700_000) == 12_960
  expect hertz_at(1_000_000) == 0
  expect hertz_at(0) == 0
}
