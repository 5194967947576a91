import sim
import ./rom { Rom }
import ./sequencer { Sequencer }

const every_command = """
  ; A comment.
  voice saw
  fade off
  label top   ; Another.
    volume 9
    lamps 2
    motor on
    play - -:2
    tempo 60
    play -
    jump end
    sleep
    jump top
  label end
  """

test "each command makes its instruction, and the tune ends by going to sleep" {
  expect assemble(every_command).instructions == [
    :voice(:saw),
    :fade(:off),
    :volume(9),
    :lamps(2),
    :motor(true),
    :rest(18_000),
    :rest(36_000),
    :rest(36_000),
    :jump(11),
    :sleep,
    :jump(2),
    :sleep,
  ]
}

test "an empty tune just sleeps" { expect assemble("").instructions == [:sleep] }

test "a file from Windows reads the same" {
  expect assemble("\u{FEFF}" + every_command.replace("\n", "\r\n")) == assemble(every_command)
}

fn complaint(source: Str) -> Text {
  _ = assemble(source) catch mistake { return "{mistake}" }
  "none"
}

table LineEnd | text: Str {
  lf          | "\n"
  cr          | "\r"
  cr_lf       | "\r\n"
}

test "any mix of line ends gives the same tune, and the same line for a mistake" (
  ends: List<LineEnd>,
) {
  var mixed = "", plain = ""
  for end in ends {
    line = sim.one_of(["", "; play C4", "play A4", "play - ; rest", "lamps 1 "])

    // An LF straight after a CR only finishes that line end.
    if not (mixed.ends_with("\r") and line == "" and end == :lf) { plain.add("{line}\n") }
    mixed.add("{line}{end.text}")
  }

  expect assemble(mixed) == assemble(plain)
  expect complaint("{mixed}sing") == "line {plain.count("\n") + 1}: 'sing' isn't a command"
}

test "a mistake gives its line, its text and what's wrong" {
  expect complaint("\nsing C4") == "line 2: 'sing C4' isn't a command"
  expect complaint("jump a\nplay C4") == "line 1: 'a' doesn't name any place in the tune"
  expect complaint("label a\nlabel a") == "line 2: 'a' already names another place"
  expect assemble("play C4 H4") fails Mistake { text: "H4", problem: :bad_sound, .. }
  expect assemble("play") fails Mistake { problem: :no_notes, .. }
  expect assemble(each("tempo 0", "tempo 1001", "tempo")) fails Mistake { problem: :bad_tempo, .. }
  expect assemble("voice oboe") fails Mistake { problem: :bad_voice, .. }
  expect assemble("fade slow fast") fails Mistake { problem: :bad_fade, .. }
  expect assemble("volume 16") fails Mistake { problem: :bad_volume, .. }
  expect assemble("lamps 4") fails Mistake { problem: :bad_lamps, .. }
  expect assemble("motor 1") fails Mistake { problem: :bad_motor, .. }
  expect assemble(each("label", "jump a b")) fails Mistake { problem: :bad_name, .. }
  expect assemble("sleep 2") fails Mistake { problem: :unknown_command, .. }
}

test "a tune can fill the ROM, and no more" {
  longest = "play" + " -".repeat(65_535) + "\nlabel end\n"
  expect assemble(longest).instructions.size == 65_536
  expect assemble(longest + "jump end") fails Mistake { line_number: 3, problem: :too_long, .. }
}

test "a tune that's too long is told the true limit" {
  words = complaint("sleep\n".repeat(70_000)).replace(",", "")
  limit = words.words().filter_map(word => word.to_int()).last() else panic("it gives a limit")
  expect complaint("sleep\n".repeat(limit)) == "none"
  expect assemble("sleep\n".repeat(limit + 1)) fails Mistake { problem: :too_long, .. }
}

test "a damaged tune is assembled or refused, and never panics" (position: u16, byte: u8) {
  var source = concat([every_command, "\nplay C#4>Bb5:0.25"])
  source[Int(position) % source.size] = byte
  _ = complaint(source.utf8_lossy())
}

test "a tune that can't run off its end gets no extra sleep" {
  expect assemble("label top\njump top").instructions == [:jump(0)]
  expect assemble("sleep").instructions == [:sleep]
  expect assemble("sleep\nlabel end").instructions == [:sleep]
  expect assemble("sleep\nbutton end").instructions == [:sleep, :sleep]
}

test "any tune gets a final sleep just if a chip can play past its last line" (size: u8) {
  written = Int(size % 6)
  var lines: List<Text> = List.filled_by(written, _ => sim.one_of([
    "play -:0.01", "motor on", "sleep", "jump a", "jump b",
  ]))
  for name in ["a", "b"] {
    lines.insert(Sim.below(lines.size + 1), "{sim.one_of(["label", "button"])} {name}")
  }

  source = lines.join("\n")
  added: List<Instruction> = if ever_lights_a_lamp("{source}\nlamps 1") { [:sleep] } else { [] }
  expect assemble(source).instructions[written..] == added
}

// Plays a short tune from the top, and from each of its buttons.
fn ever_lights_a_lamp(source: Str) -> Bool {
  rom = Rom(assemble(source), [])
  for address in rom.tune.buttons.values() + [0] {
    var chip = Sequencer.starting_at(address)
    for _ in 0..100 {
      chip.run(18, rom)
      if chip.lamps > 0 { return true }
    }
  }

  false
}

test "a button is a label that can also be pressed" {
  tune = assemble("label top\nsleep\nbutton horn\njump horn")
  expect tune.instructions == [:sleep, :jump(1)]
  expect tune.buttons == Map.of_pairs([("horn", u16(1))])
}
