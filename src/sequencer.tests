import ./assembler { assemble }

const a4 = 12_816

// Returns the chip after it has run a tune for this many ticks, one tick at a time.
fn after(source: Str, ticks: Int) -> Sequencer {
  rom = Rom(assemble(source), [])
  var sequencer = Sequencer()
  for _ in 0..ticks { sequencer.run(1, rom) }
  sequencer
}

test "a note starts after one fetch, and lasts exactly its length" {
  expect after("play A4 A5", 17).loudness() == 0
  expect after("play A4 A5", 18).loudness() == full_level
  expect after("play A4 A5", 18_017).pitch == a4
  expect after("play A4 A5", 18_018).pitch == 2 * a4
}

test "the tempo doesn't drift, however the ticks are divided among steps" {
  ticks_per_step = each(7, 13, 18)
  rom = Rom(assemble("tempo 1000\nplay" + " A4:0.01".repeat(1000)), [])
  var sequencer = Sequencer(), steps = 0
  while not sequencer.is_asleep {
    sequencer.run(ticks_per_step, rom)
    steps += 1
  }

  expect steps == (18 + 1000 * 21).ceil_div(ticks_per_step)
}

test "a slide is halfway in pitch when it's halfway in time" {
  expect after("play A4>A5", 18 + 9000).pitch == a4 * 3 / 2
  expect after("play A5>A4", 18 + 9000).pitch == a4 * 3 / 2
}

test "volume, fade and rests set the loudness" {
  expect after("fade off\nvolume 5\nplay A4", 9000).loudness() == full_level / 3
  expect after("fade fast\nplay A4", 4000).loudness() < after("play A4", 4000).loudness() / 2
  expect after("fade off\nplay A4 -", 19_000).loudness() == 0
}

test "a note rings on through instructions that make no sound" {
  sequencer = after("fade off\nplay A4\nlamps 2\nmotor on\nlabel stuck\njump stuck", 50_000)
  expect sequencer.loudness() == full_level and sequencer.lamps == 2 and sequencer.is_motor_on
}

test "sleep switches everything off" {
  sequencer = after("fade off\nlamps 3\nmotor on\nplay A4\nsleep\nplay A5", 30_000)
  expect sequencer.is_asleep
  expect sequencer.loudness() == 0 and sequencer.lamps == 0 and not sequencer.is_motor_on
}

test "any instructions run at any speed" (rom: Rom, steps: List<StepTicks>) {
  var sequencer = Sequencer()
  for ticks in steps {
    sequencer.run(ticks, rom)
    expect sequencer.ticks_left > 0
  }
}

test "a ringing note can be turned down, but not back up, and the next has the last volume" {
  source = "fade off\nvolume 10\nplay A4\nvolume 3\nvolume 10\nvolume 5\nplay A4"
  note_ends = 3 * 18 + 18_000
  loudness = List.filled_by(5, fetches => after(source, note_ends - 1 + 18 * fetches).loudness())
  expect loudness == [10, 3, 3, 3, 5].map(volume => full_level * volume / 15)
}
