// Runs the motor for two seconds, and returns the current at each step.
fn Motor.currents(edit self, voltage: Microvolts) -> List<Int> {
  var currents = List<Int>()
  for _ in 0..4000 { currents.push(@run(voltage)) }
  currents
}

test "it gulps current as it starts, and then the cam makes the current wobble" {
  var motor = Motor()
  expect motor.currents(4_500_000)[0] == 187_500

  running = motor.currents(4_500_000).sorted()
  expect 20_000 < running[0] and running[3999] < 35_000
  expect running[3999] - running[0] > 3000
}

test "it turns more slowly on less voltage" {
  var strong = Motor(), weak = Motor()
  _ = strong.currents(4_500_000)
  _ = weak.currents(2_000_000)
  expect 0 < weak.speed() < strong.speed() / 2
}

test "with the power off, it coasts to a stop and draws nothing" {
  var motor = Motor()
  _ = motor.currents(4_500_000)
  _ = motor.run(0)
  expect motor.speed() > 0
  expect motor.currents(0).sum() == 0
  expect motor.speed() == 0
}
