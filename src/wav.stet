// The WAV format, for one channel of 16-bit samples, and any markers after them.
import ./units { sample_rate }

pub const bytes_per_sample = 2
pub const header_bytes = 44

// The part of the header that's counted in the file's 32-bit size.
const counted_header_bytes = 36

// The most bytes that can follow the header.
pub const room = (1 << 32) - 1 - counted_header_bytes

pub const max_samples = room / bytes_per_sample
pub type SampleCount = Int where 0 <= it <= max_samples

pub fn header(sample_count: SampleCount, markers: Markers = Markers {}) -> List<u8> {
  require sample_count * bytes_per_sample + markers.size() <= room

  data_bytes = sample_count * bytes_per_sample
  var bytes = copy "RIFF".bytes
  bytes.put_le32(u32(counted_header_bytes + data_bytes + markers.size()))
  bytes.extend("WAVEfmt ")
  bytes.put_le32(16)  // The size of the fields that follow.
  bytes.put_le16(1)   // Plain PCM.
  bytes.put_le16(1)   // One channel.
  bytes.put_le32(sample_rate)
  bytes.put_le32(sample_rate * bytes_per_sample)
  bytes.put_le16(bytes_per_sample)
  bytes.put_le16(8 * bytes_per_sample)
  bytes.extend("data")
  bytes.put_le32(u32(data_bytes))
  bytes
}

// A file's markers take two chunks. The first has a cue for each, which gives its sample, and the
// second has a name for each.
pub data Markers { count: Size = 0, name_bytes: Size = 0 }

// Each of the two chunks begins with this many.
const opening_bytes = 12
const cue_bytes = 24

pub fn Markers.add(edit self, name: Str) {
  @count += 1
  @name_bytes += (12 + name.size + 1).round_up(2)
}

pub fn Markers.size(self) -> Int {
  if @count == 0 { 0 } else { @cue_chunk_size() + opening_bytes + @name_bytes }
}

pub fn Markers.cue_chunk_size(self) -> Int { opening_bytes + @count * cue_bytes }

pub fn Markers.open_cues(self) -> List<u8> {
  var bytes = copy "cue ".bytes
  bytes.put_le32(u32(4 + @count * cue_bytes))
  bytes.put_le32(u32(@count))
  bytes
}

pub fn Markers.open_names(self) -> List<u8> {
  var bytes = copy "LIST".bytes
  bytes.put_le32(u32(4 + @name_bytes))
  bytes.extend("adtl")
  bytes
}

// Some editors read the first of a cue's two positions, and some the second.
pub fn add_cue(edit bytes: List<u8>, id: u32, sample: SampleCount) {
  bytes.put_le32(id)
  bytes.put_le32(u32(sample))
  bytes.extend("data")
  bytes.put_le64(0)  // Where the chunk and the block begin, which plain PCM leaves at 0.
  bytes.put_le32(u32(sample))
}

// The name ends with a zero, and another that isn't counted keeps the next chunk at an even offset.
pub fn add_name(edit bytes: List<u8>, id: u32, name: Str) {
  bytes.extend("labl")
  bytes.put_le32(u32(4 + name.size + 1))
  bytes.put_le32(id)
  bytes.extend(name)
  bytes.push(0)
  if name.size % 2 == 0 { bytes.push(0) }
}

test "the header of the longest file has the largest size that fits" {
  expect header(max_samples).size == 44
  expect header(max_samples).le32(4) == 0xFFFF_FFFE
}

test "markers are written as the standard has them, and counted in the header" {
  var markers = Markers {}
  markers.add("start 9")
  markers.add("start 10")

  var bytes = markers.open_cues()
  add_cue(edit bytes, 1, 0)
  add_cue(edit bytes, 2, 258)
  expect bytes.size == markers.cue_chunk_size()

  bytes.extend(markers.open_names())
  add_name(edit bytes, 1, "start 9")
  add_name(edit bytes, 2, "start 10")
  expect bytes == concat([
    "cue ",
    [52, 0, 0, 0, 2, 0, 0, 0],
    [1, 0, 0, 0, 0, 0, 0, 0],
    "data",
    [0, 0, 0, 0, 0, 0, 0, 0, 0, 0, 0, 0],
    [2, 0, 0, 0, 2, 1, 0, 0],
    "data",
    [0, 0, 0, 0, 0, 0, 0, 0, 2, 1, 0, 0],
    "LIST",
    [46, 0, 0, 0],
    "adtl",
    "labl",
    [12, 0, 0, 0, 1, 0, 0, 0],
    "start 9",
    [0],
    "labl",
    [13, 0, 0, 0, 2, 0, 0, 0],
    "start 10",
    [0, 0],
  ])
  expect header(300, markers).le32(4) == u32(36 + 600 + bytes.size)
}
