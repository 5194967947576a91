// The brown-out detector, which holds the chip in reset while its voltage is too low.
import ./units { Microvolts }

pub data Thresholds { low: Microvolts, high: Microvolts } where 0 < low < high

// Whether the chip has power at this voltage. Between the thresholds, it stays as it was.
pub fn Thresholds.allow_power(self, was_on: Bool, voltage: Microvolts) -> Bool {
  claim if voltage < @low { not result }
  claim if voltage >= @high { result }
  claim if @low <= voltage < @high { result == was_on }

  voltage >= if was_on { @low } else { @high }
}

test "a voltage that's exactly on a threshold counts as enough" {
  thresholds = Thresholds { low: 1_600_000, high: 2_400_000 }
  expect thresholds.allow_power(true, 1_600_000)
  expect not thresholds.allow_power(true, 1_599_999)
  expect not thresholds.allow_power(false, 2_399_999)
  expect thresholds.allow_power(false, 2_400_000)
}
