// What the chip, the speaker and the lamps draw at each voltage.
import ./clock { nominal_rate }
import ./sequencer { Level, full_level }
import ./supply { Microamps }
import ./tune { LampCount }
import ./units { Microvolts, full_voltage }

pub const sleeping_chip = 50

const chip_ohms = 1500
const speaker_ohms = 100
const lamp_ohms = 400

pub fn speaker(voltage: Microvolts, loudness: Level) -> Microamps {
  voltage * loudness / (full_level * speaker_ohms)
}

pub fn lamps(voltage: Microvolts, lit: LampCount) -> Microamps {
  Int(u32(voltage * lit) / lamp_ohms)
}

// The next step has to wait for this, and looking it up takes a third as long as working it out.
pub inline fn running_chip(voltage: Microvolts) -> Microamps {
  (Int(chip_table[voltage / band]) + voltage % band) >> band_bits
}

// Like any CMOS logic, the chip draws more the faster it switches.
fn chip_curve(voltage: Microvolts) -> Microamps {
  sleeping_chip + voltage * clock.rate_at(voltage) / (nominal_rate * chip_ohms)
}

// Within a band of this many microvolts, the chip's current rises by a microamp at most.
const band_bits = 9
const band = 1 << band_bits

type Entry = u32 where sleeping_chip * band <= it < 1 << 24

const chip_table: List<Entry> =
  List.filled_by(full_voltage / band + 1, index => chip_entry(index * band))

// Adding a voltage's place in its band to the band's entry gives the current in 512ths of a
// microamp, which carries into the next whole microamp just where the curve does.
fn chip_entry(lowest: Microvolts) -> Entry {
  current = chip_curve(lowest)
  var last_same = lowest
  for bit in reverse 0..band_bits {
    further = last_same + (1 << bit)
    if further <= full_voltage and chip_curve(further) == current { last_same = further }
  }

  u32((current + 1) * band - 1 - (last_same - lowest))
}
