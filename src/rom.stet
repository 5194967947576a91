// The ROM and the address wires that lead to it. A crossing swaps two wires on the way, so the chip
// asks for one address and gets another's instruction.
import ./tune { Instruction, Tune, address_wires }

// Wire 0 carries an address's lowest bit.
pub type Wire = Int where 0 <= it < address_wires

pub data Crossing { first: Wire, second: Wire } where first != second

Crossing is Shown {
  fn text(self) -> Text { "{@first}:{@second}" }
}

pub Crossing is FromText {
  misfit = "must be two different wires from 0 to 15, such as 0:3"

  fn read(text: Str) -> Crossing? {
    (left, right) = text.cut(':')
    first = try Wire.of(try left.to_int())
    second = try Wire.of(try (try right).to_int())
    if first == second { none } else { Crossing { first, second } }
  }
}

// A recording copies the toy for each of its sections, and the copies share one tune.
pub type Rom { pub readonly tune: Frozen<Tune>, pub readonly crossings: List<Crossing> }

// The crossings apply in order, from the chip toward the ROM.
pub fn Rom.new(take tune: Tune, take crossings: List<Crossing>) -> Rom {
  claim identical(result.tune, old tune) and result.crossings == old crossings

  Rom { tune: Frozen.of(tune), crossings }
}

pub fn Rom.read(self, address: u16) -> Instruction {
  claim result == @tune.instructions[Int(@received(address)) % @tune.instructions.size]
  claim @tune.instructions.has(result)
  claim if @crossings.is_empty() and address < @tune.instructions.size {
    result == @tune.instructions[address]
  }

  @tune.at(@received(address))
}

// The address that reaches the ROM when the chip asks for this one.
pub fn Rom.received(self, address: u16) -> u16 {
  claim every wire: Wire { bit(result, far_end(wire, @crossings)) == bit(address, wire) }
  claim if @crossings.is_empty() { result == address }

  var received = address
  for crossing in @crossings { received = crossing.apply(received) }
  received
}

// Follows one of the chip's wires through each crossing in turn.
pub spec fn far_end(wire: Wire, crossings: [Crossing]) -> Wire {
  last = crossings.last() else return wire
  before = far_end(wire, crossings[..crossings.size - 1])
  if before == last.first {
    last.second
  } else if before == last.second {
    last.first
  } else {
    before
  }
}

pub spec fn bit(address: u16, wire: Wire) -> Int { (address >> wire) & 1 }

fn Crossing.apply(self, address: u16) -> u16 {
  claim every wire in 0..address_wires {
    source = if wire == @first { @second } else if wire == @second { @first } else { wire }
    bit(result, wire) == bit(address, source)
  }

  differs = ((address >> @first) ^ (address >> @second)) & 1
  address ^ (differs << @first) ^ (differs << @second)
}
