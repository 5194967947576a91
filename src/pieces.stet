// Writes part of a new file in pieces that start at multiples of their size, which the system takes
// fastest. Long runs of zeros are left as holes, which read the same and never go to the disk.
import ./drafts { Draft }

const piece_bytes = 1 << 17
const block_bytes = 4096
const blank_block = [u8(0); block_bytes]

// A shorter hole costs the file system more time than it saves.
const min_hole_bytes = 8 * block_bytes

// The first `size` bytes are waiting to be written at `offset`.
pub type PieceWriter { bytes: List<u8>, offset: Size, size: Size = 0 }

// `room` is the most that will be added at once.
pub fn PieceWriter.new(offset: Size, room: Size) -> PieceWriter {
  PieceWriter { bytes: List.filled(piece_bytes + room, 0), offset }
}

// Adds the bytes that `fill` puts at the start of the room that it's given. It returns how many.
pub inline fn PieceWriter.add(edit self, file: Draft, fill: fn(edit [u8]) -> Size) {
  count = fill(edit @bytes[@size..])
  @size += count

  boundary = (@offset + @size).round_down(piece_bytes)
  if boundary > @offset { @write_first(boundary - @offset, file) }
}

// If the bytes end in a hole, the caller has to set the file's size.
pub fn PieceWriter.finish(edit self, file: Draft) { @write_first(@size, file) }

fn PieceWriter.write_first(edit self, count: Size, file: Draft) {
  between_holes(@bytes[..count], (start, end) => file.write_at(@offset + start, @bytes[start..end]))
  @bytes.copy_items(count, 0, @size - count)
  @offset += count
  @size -= count
}

// Calls `write` with the start and end of each part that isn't a hole.
inline fn between_holes<E>(bytes: [u8], write: fn(Size, Size) fails E) {
  var start = 0, at = 0
  while at < bytes.size {
    zeros = blank_bytes(bytes[at..])

    // Zeros at either end are likely to be part of a longer run.
    if zeros >= min_hole_bytes or at == 0 or at + zeros == bytes.size {
      if start < at { write(start, at) }
      start = at + zeros
    }

    at += zeros + block_bytes
  }

  if start < bytes.size { write(start, bytes.size) }
}

// The size of the whole blocks of zeros that these bytes begin with.
fn blank_bytes(bytes: [u8]) -> Size {
  var size = 0
  while bytes[size..].starts_with(blank_block) { size += block_bytes }
  size
}
