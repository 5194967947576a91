// Each instruction jumps to its own address, to show which one was read.
fn numbered_tune(size: Size) -> Tune {
  Tune { instructions: List.filled_by(size, address => Instruction.jump(u16(address))) }
}

fn first_reads(size: Size, crossings: [Str]) -> List<u16> {
  parsed = crossings.map(text => Crossing.read(text) else panic("it's a crossing"))
  rom = Rom(numbered_tune(size), parsed)
  List.filled_by(8, address => {
    :jump(stored_at) = rom.read(u16(address)) else panic("there are only jumps")
    stored_at
  })
}

test "crossings swap bits of the address, in order" {
  expect first_reads(8, []) == [0, 1, 2, 3, 4, 5, 6, 7]
  expect first_reads(8, ["0:1"]) == [0, 2, 1, 3, 4, 6, 5, 7]
  expect first_reads(8, ["0:1", "1:2"]) == [0, 4, 1, 5, 2, 6, 3, 7]
  expect first_reads(8, ["0:2", "2:0"]) == [0, 1, 2, 3, 4, 5, 6, 7]
}

test "an address past the end reads a repeat of the tune" {
  expect first_reads(3, []) == [0, 1, 2, 0, 1, 2, 0, 1]
  expect first_reads(5, ["0:15"]) == [0, 3, 2, 0, 4, 2, 1, 4]
}

test "a crossing needs two different wires that exist" {
  expect Crossing.read(each("", "1", "1:", "1:1", "0:16", "-1:2", "0:1:2", "a:b")) is none
}
