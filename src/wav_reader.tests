// Reads a WAV file back for the other tests. Keep it apart from src/wav.stet, which it checks.

pub fn decode_samples(bytes: [u8]) -> List<i16> {
  List.filled_by(bytes.size / 2, at => i16.wrap(bytes.load_le16(2 * at)))
}

pub fn samples_in(file: [u8]) -> List<i16> { decode_samples(file[44..][..file.load_le32(40)]) }

// The most that two neighboring samples differ by.
pub fn largest_jump(audio: [i16]) -> Int {
  var largest = 0
  for at in 1..audio.size {
    largest = max(largest, (Int(audio[at]) - audio[at - 1]).abs())
  }

  largest
}

// The sample and the name of each of a WAV file's markers. Its sizes and ids have to be in order.
pub fn markers_in(file: [u8]) -> List<(Int, Text)> {
  expect Int(file.load_le32(4)) == file.size - 8
  chunks = file[44 + Int(file.load_le32(40))..]
  if chunks.is_empty() { return [] }

  count = Int(chunks.load_le32(8))
  expect chunks.starts_with("cue ") and count > 0 and Int(chunks.load_le32(4)) == 4 + 24 * count
  list = chunks[12 + 24 * count..]
  expect list.starts_with("LIST") and Int(list.load_le32(4)) == list.size - 8
  expect list[8..].starts_with("adtl")

  var markers = List<(Int, Text)>(), at = 12
  for index in 0..count {
    (cue, entry) = (chunks[12 + 24 * index..], list[at..])
    size = Int(entry.load_le32(4))
    expect Int(cue.load_le32(0)) == index + 1 and Int(entry.load_le32(8)) == index + 1
    expect cue.load_le32(4) == cue.load_le32(20) and entry.starts_with("labl")
    expect entry[7 + size] == 0
    markers.push((Int(cue.load_le32(20)), entry[12..7 + size].utf8_lossy()))
    at += 8 + size.round_up(2)
  }

  expect at == list.size
  markers
}
