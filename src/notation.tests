// 440 Hz, in 2^20ths of a cycle for each tick of a 36 kHz clock.
const a4 = 12_816

test "a word is a note, a slide or a rest, and lasts a beat unless it says otherwise" {
  expect parse_sound("A4", 120) == :note(Note { from: a4, to: a4, length: 18_000 })
  expect parse_sound("A4>A5:0.5", 60) == :note(Note { from: a4, to: 2 * a4, length: 18_000 })
  expect parse_sound("-:3", 120) == :rest(54_000)
}

test "every note is within two cents of equal temperament" {
  names = ["C", "C#", "D", "Eb", "E", "F", "F#", "G", "Ab", "A", "Bb", "B"]
  for semitones in 0..108 {
    pitch = parse_pitch("{names[semitones % 12]}{semitones / 12}") else panic("it's a note")
    hertz = F64(pitch) * 36_000.0 / F64(1 << 20)
    wanted = 440.0 * F64(2).pow(F64(semitones - 57) / 12.0)
    expect (1200.0 * (hertz / wanted).log2()).abs() < 2.0
  }
}

test "an accidental can cross into the next octave" {
  expect parse_pitch("B#3") == parse_pitch("C4")
  expect parse_pitch("Cb4") == parse_pitch("B3")
}

test "the shortest and the longest lengths fit" {
  expect parse_sound("-:0.01", 1000) == :rest(21)
  expect parse_sound("-:1000", 1) == :rest(2_160_000_000)
}

test "anything else is refused" {
  bad_pitch = ["", "H4", "c4", "C", "C9", "Cb0", "B#8", "C##4", "C4>", "->C4", "C4>D4>E4", "é4"]
  bad_length = ["C4:", "C4:0", "C4:0.009", "C4:0.0625", "C4:-1", "C4:1001", "C4:1:1", "-:x"]
  for word in bad_pitch { expect parse_sound(word, 120) is none }
  for word in bad_length { expect parse_sound(word, 120) is none }
}
