// Helpers for the tests in src/end_to_end/, which run the real main on a simulated machine.
import server/scenarios { CommandResult, read_file_bytes, run_command }
import ./example_toys { greedy_tune }

pub fn with_tool(scene: fn()) {
  files = [
    ("beep", "play A4:0.2"),
    ("doorbell", "sleep\nbutton ring\nplay A4:0.2"),
    ("greedy", greedy_tune),
    ("horn", "play C5\nsleep\nbutton horn\nvoice saw\nfade off\nmotor on\nplay C7>C5:2"),
    ("loop", "voice triangle\nfade off\nlamps 3\nlabel a\nplay C4 E4 G4\njump a"),
    ("motor", "motor on\nplay -\n"),
    ("scale", "tempo 1000\nplay C4 D4 E4 F4"),
    ("two_buttons", "sleep\nbutton short\nplay A4:0.5\nsleep\nbutton long\nplay A5:2\n"),
    ("wrong", "play A4\nplay H4"),
  ]

  scenarios.run(
    main,
    autostart: false,
    files: files.map(((name, text)) => (name, text.bytes)),
    scene,
  )
}

pub const soft = "voice triangle\nfade off"
pub const soft_until_pressed = "{soft}\nplay A4:300\nsleep\nbutton b"

pub fn saved_file(path: Str) -> List<u8> {
  read_file_bytes(path) else panic("{path} should have been saved")
}

// Saves a clip as clip.wav, and returns that. The log has to be the plain one and then this line.
pub fn clip_of(toy: Str, options: Str, line: Str) -> List<u8> {
  expect run_command("{toy} {options} -o clip.wav")
    == CommandResult { stdout: "{run_command(toy).stdout}\n{line}\n" }
  saved_file("clip.wav")
}

// The words of each line that contains this text.
pub fn lines_with(log: Str, text: Str) -> List<List<Str>> {
  log.lines().filter(line => line.contains(text)).map(line => line.words().list())
}

pub fn number(word: Str) -> Int {
  word.replace(",", "").replace(".", "").to_int() else panic("{word} should be a number")
}
