// Each letter stands for a block, which is blank unless it's an x.
fn written_blocks(blocks: Str) -> List<(Int, Int)> {
  var bytes = List.filled(blocks.size * block_bytes, u8(0)), parts = List<(Int, Int)>()
  for at, letter in blocks.bytes { bytes[(at + 1) * block_bytes - 1] = u8(letter == 'x') }
  between_holes(bytes, (start, end) => parts.push((start / block_bytes, end / block_bytes)))
  parts
}

test "zeros are left out if there are many, or they're at an end" {
  expect written_blocks("x.......x") == [(0, 9)]
  expect written_blocks("x........x") == [(0, 1), (9, 10)]
  expect written_blocks(".xx.") == [(1, 3)]
  expect written_blocks(each("", "..")).is_empty()
}

test "only zeros are left out, whatever the size" (blocks: u8, spare: u16, marks: List<u32>) {
  var bytes = List.filled(Int(blocks % 24) * block_bytes + spare % block_bytes + 1, u8(0))
  for mark in marks { bytes[Int(mark) * 4099 % bytes.size] = 1 }
  bytes[bytes.size - 1] = blocks / 128

  var file = List.filled(bytes.size, u8(0))
  between_holes(bytes, (start, end) => for at in start..end { file[at] = bytes[at] })
  expect file == bytes
}
