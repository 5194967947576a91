test "the chip's table matches its curve at every voltage" {
  set_time_limit(120s)
  for voltage in 0..=full_voltage { expect running_chip(voltage) == chip_curve(voltage) }
}
