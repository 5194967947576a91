// Reads one word of a `play` line, such as C#5, E5:2, C4>G5:0.5 or the rest -:4.
import ./clock { nominal_hertz }
import ./tune { Instruction, Note, Pitch, Ticks, cycle }
import ./units { Thousandths }

// In beats a minute.
pub type Tempo = Int where 1 <= it <= 1000

type Beats = Thousandths where 0.01 <= it <= 1000

// Equal temperament from C8 to B8, with A4 at 440 Hz.
const top_octave = 8

const top_millihertz = [
  4_186_009, 4_434_922, 4_698_636, 4_978_032, 5_274_041, 5_587_652,
  5_919_911, 6_271_927, 6_644_875, 7_040_000, 7_458_620, 7_902_133,
]

pub fn parse_sound(word: Str, tempo: Tempo) -> Instruction? {
  (pitches, beats) = word.cut(':')
  length = ticks_in(try Beats.of(try Thousandths.read(beats else "1")), tempo)
  if pitches == "-" { return :rest(length) }

  (from, to) = pitches.cut('>')
  :note(Note { from: try parse_pitch(from), to: try parse_pitch(to else from), length })
}

fn ticks_in(beats: Beats, tempo: Tempo) -> Ticks {
  beats.units * 60 * nominal_hertz / (1000 * tempo)
}

fn parse_pitch(name: Str) -> Pitch? {
  (letter, accidental, digit) = match name.bytes {
    [letter, digit] => (letter, 0, digit)
    [letter, '#', digit] => (letter, 1, digit)
    [letter, 'b', digit] => (letter, -1, digit)
    else => return none
  }

  semitones = 12 * Int(try digit.to_digit(10)) + try semitones_above_c(letter) + accidental
  if not (0 <= semitones < 12 * (top_octave + 1)) { return none }

  divisor = (1000 * nominal_hertz) << (top_octave - semitones / 12)
  (top_millihertz[semitones % 12] * cycle + divisor / 2) / divisor
}

table semitones_above_c(letter: u8) -> Int? {
  'C'  => 0
  'D'  => 2
  'E'  => 4
  'F'  => 5
  'G'  => 7
  'A'  => 9
  'B'  => 11
  else => none
}
