// The WAV format, for one channel of 16-bit samples.
import ./units { sample_rate }

pub const bytes_per_sample = 2
pub const header_bytes = 44

// The part of the header that's counted in the file's 32-bit size.
const counted_header_bytes = 36

// The most bytes that can follow the header.
pub const room = (1 << 32) - 1 - counted_header_bytes

pub const max_samples = room / bytes_per_sample
pub type SampleCount = Int where 0 <= it <= max_samples

pub fn header(sample_count: SampleCount) -> List<u8> {
  data_bytes = sample_count * bytes_per_sample
  var bytes = copy "RIFF".bytes
  bytes.put_le32(u32(counted_header_bytes + data_bytes))
  bytes.extend("WAVEfmt ")
  bytes.put_le32(16)  // The size of the fields that follow.
  bytes.put_le16(1)   // Plain PCM.
  bytes.put_le16(1)   // One channel.
  bytes.put_le32(sample_rate)
  bytes.put_le32(sample_rate * bytes_per_sample)
  bytes.put_le16(bytes_per_sample)
  bytes.put_le16(8 * bytes_per_sample)
  bytes.extend("data")
  bytes.put_le32(u32(data_bytes))
  bytes
}

test "the header of the longest file has the largest size that fits" {
  expect header(max_samples).size == 44
  expect header(max_samples).le32(4) == 0xFFFF_FFFE
}
