// These tests run the real main on a simulated machine.
import crc
import file_details
import sim
import tasks
import unix
import server/scenarios { CommandResult, read_file, read_file_bytes, run_command }
import ./example_toys { greedy_tune }
import ./plain { PlainToy }
import ./wav_reader { largest_jump, markers_in, samples_in }

fn with_tool(scene: fn()) {
  files = [
    ("beep", "play A4:0.2"),
    ("doorbell", "sleep\nbutton ring\nplay A4:0.2"),
    ("greedy", greedy_tune),
    ("horn", "play C5\nsleep\nbutton horn\nvoice saw\nfade off\nmotor on\nplay C7>C5:2"),
    ("loop", "voice triangle\nfade off\nlamps 3\nlabel a\nplay C4 E4 G4\njump a"),
    ("scale", "tempo 1000\nplay C4 D4 E4 F4"),
    ("wrong", "play A4\nplay H4"),
  ]

  scenarios.run(
    main,
    autostart: false,
    files: files.map(((name, text)) => (name, text.bytes)),
    scene,
  )
}

fn saved_file(path: Str) -> List<u8> {
  read_file_bytes(path) else panic("{path} should have been saved")
}

// The words of each line that contains this text.
fn lines_with(log: Str, text: Str) -> List<List<Str>> {
  log.lines().filter(line => line.contains(text)).map(line => line.words().list())
}

fn number(word: Str) -> Int {
  word.replace(",", "").replace(".", "").to_int() else panic("{word} should be a number")
}

test "a battery that's too flat to start the toy is left untouched" with scenarios {
  log = """
        0.0000 s  end    the battery is dead, after 0 resets

    Charge, in picocoulombs
      drawn by chip                           0
      drawn by speaker                        0
      drawn by lamps                          0
      drawn by motor                          0
      left in capacitor                       0
      left in battery            36,000,000,000
      at the start               36,000,000,000

    """

  with_tool(() => {
    expect run_command("beep --capacity 1 --charge 1") == CommandResult { stdout: log }
  })
}

test "the log of a whole decline obeys the thresholds, and its account adds up" with scenarios {
  with_tool(() => {
    log = run_command(
      "greedy --capacity 0.03 --capacitor 470 --reset-below 2 --restart-at 3"
    ).stdout
    events = lines_with(log, " V")
    expect events.size > 20
    for index, words in events {
      if index % 2 == 0 {
        expect words[2] == "start" and number(words[3]) >= 3000
      } else {
        expect words[2] == "reset" and number(words[3]) < 2000
        expect number(words[6]) == number(words[0]) - number(events[index - 1][0])
      }
    }

    expect log.contains("the battery is dead, after {events.size / 2} resets")
    amounts =
      (lines_with(log, "drawn by") + lines_with(log, "left in")).map(words => number(words[3]))
    expect amounts.size == 6 and amounts.all(amount => amount > 0)
    expect amounts.sum() == 108_000_000_000
    expect lines_with(log, "at the start")[0][3] == "108,000,000,000"
  })
}

test "it also ends when the toy falls asleep, or when time is up" with scenarios {
  with_tool(() => {
    expect run_command("beep").stdout.contains("end    the toy is asleep, after 0 resets")
    expect run_command("greedy --length 0.25").stdout.contains(" 0.2500 s  end    time is up")
  })
}

test "a mistake in the tune exits with 1" with scenarios {
  message = "droop: wrong, line 2: 'H4' isn't a note (C#5:0.5), a slide (C4>G5:2) or a rest (-:1)\n"
  with_tool(() => {
    expect run_command("wrong") == CommandResult { exit_code: 1, stderr: message }
  })
}

test "a bare CR ends a line, and so a comment" with scenarios {
  with_tool(() => {
    scenarios.write_file("returns", "; my tune\rplay C4 E4 G4\r")
    result = run_command("returns")
    expect result.exit_code == 0 and crc.crc32(0, result.stdout) == 3_956_383_042

    scenarios.write_file("mixed", "; my tune\r\nplay C4\rplay H4\n")
    mixed = run_command("mixed")
    expect mixed.exit_code == 1 and mixed.stdout == "" and mixed.stderr.contains("line 3: 'H4'")
  })
}

test "a mistake in the command line exits with 2" with scenarios {
  mistakes = [
    "",
    "missing",
    "beep --capacity 0",
    "beep --charge 100.1",
    "beep --resistance 0",
    "beep --capacitor 46",
    "beep --reset-below 2.4",
    "beep --restart-at 4.6",
    "beep --cross 1:1",
    "beep --press ring@1",
    "doorbell --press ring",
    "beep --length -1",
    "beep --from 0",
    "beep --to end",
    "beep --markers",
    "beep --from reset:0 -o out.wav",
    "beep --to 0.0001 -o out.wav",
    "beep --from 0 -o ./beep",
  ]

  with_tool(
    () => for arguments in mistakes {
      expect run_command(arguments) is CommandResult { exit_code: 2, stdout: "", .. }
    }
  )
}

test "the WAV file is as long as the log says, and doesn't change the log" with scenarios {
  with_tool(() => {
    expect run_command("greedy --length 1.5 -o out.wav") == run_command("greedy --length 1.5")
    file = saved_file("out.wav")
    expect file.size == 44 + 144_000
    expect file[..44] == concat([
      "RIFF",
      u32(144_036).le_bytes(),
      "WAVEfmt ",
      [16, 0, 0, 0, 1, 0, 1, 0],
      u32(48_000).le_bytes(),
      u32(96_000).le_bytes(),
      [2, 0, 16, 0],
      "data",
      u32(144_000).le_bytes(),
    ])
    expect file[file.size - 100..].any(byte => byte != 0)
  })
}

test "the sound is never saved over the tune" with scenarios {
  with_tool(() => {
    expect run_command("beep -o ./beep")
      == CommandResult { exit_code: 2, stderr: "droop: --out would overwrite the tune\n" }
    expect read_file("beep") == "play A4:0.2"
  })
}

test "sound that can't be saved exits with 3, and leaves the old file" with scenarios {
  with_tool(() => {
    scenarios.write_file("out.wav", "old")
    scenarios.set_disk_fault(:full)
    result = run_command("beep -o out.wav")
    expect result.exit_code == 3 and result.stderr.starts_with("droop: the sound wasn't saved")
    expect read_file("out.wav") == "old"
  })
}

test "crossed wires play the notes in another order, and leave the tune alone" with scenarios {
  with_tool(() => {
    scenarios.write_file("shuffled", "tempo 1000\nplay C4 E4 D4 F4")
    for arguments in ["scale -o plain", "scale --cross 0:1 -o crossed", "shuffled -o by_hand"] {
      expect run_command(arguments).exit_code == 0
    }

    expect read_file_bytes("crossed") == read_file_bytes("by_hand")
    expect read_file_bytes("crossed") != read_file_bytes("plain")
    expect read_file("scale") == "tempo 1000\nplay C4 D4 E4 F4"
  })
}

test "notes hidden after a loop don't put a toy with crossed wires to sleep" with scenarios {
  with_tool(() => {
    scenarios.write_file("hidden", "tempo 1000\nlabel top\nplay C4 D4\njump top\nplay G4")
    expect run_command("hidden --cross 0:2 --length 1").stdout.contains("time is up")
  })
}

test "presses are logged, and the toy sleeps until the last of them" with scenarios {
  with_tool(() => {
    log = run_command("doorbell --press ring@1 --press ring@0 -o out.wav").stdout
    expect lines_with(log, "press").map(words => words.join(" "))
      == ["0.0000 s press ring, while the toy is off", "1.0000 s press ring"]
    expect 11_000 < number(lines_with(log, "the toy is asleep")[0][0]) < 11_100

    file = saved_file("out.wav")
    heard = [0.05, 0.5, 1.05].map(seconds => {
      at = 44 + (seconds * 96_000.0).to_int_clamped(0, file.size)
      file[at..at + 100].any(byte => byte != 0)
    })

    expect heard == [true, false, true]
  })
}

test "--length and --press take half milliseconds, as the log has them" with scenarios {
  with_tool(() => {
    scenarios.write_file("times", "{soft_until_pressed}\nplay C5\n")
    result = run_command("times --press b@0.2505+0.3005 --length 1.2345")
    expect result.exit_code == 0 and crc.crc32(0, result.stdout) == 3_283_712_044
    expect lines_with(result.stdout, "press").map(words => number(words[0]))
      == [2505, 5510, 8515, 11_520]
    expect result.stdout.contains(" 1.2345 s  end    time is up")
  })
}

test "a press can repeat at every step" with scenarios {
  with_tool(() => {
    log = run_command("doorbell --press ring@0.1+0.0005 --length 0.102").stdout
    expect lines_with(log, "press").map(words => number(words[0])) == [1000, 1005, 1010, 1015]
  })
}

test "a press between two half milliseconds is told why it's wrong" with scenarios {
  with_tool(() => {
    result = run_command("doorbell --press ring@0.2503")
    expect result.exit_code == 2 and result.stdout == ""
    expect result.stderr.contains("--press") and result.stderr.contains("half milliseconds")
  })
}

// Each option that has a time in it, with the text before that time.
const timed_options = [
  ("--length", ""),
  ("--press", "ring@"),
  ("--press", "ring@1+"),
  ("--from", ""),
  ("--to", "end-"),
]

// The tune is missing, so options that are accepted get as far as saying that.
fn complaint_about(option: Str, value: Str) -> Text {
  result = run_command("missing -o out.wav {option} {value}")
  expect result.exit_code == 2 and result.stdout == ""
  result.stderr
}

type LogSteps = Int where 0 < it < 2_000_000_000_000

test "every option takes any time that a log can have, and none in between" (steps: LogSteps)
    with scenarios {
  time = "{steps / 2000}.{(steps % 2000 * 5).zero_pad(4)}"
  off_step = "{steps / 2000}.{(steps % 2000 * 5 + 1 + Sim.below(4)).zero_pad(4)}"
  with_tool(
    () => for (option, prefix) in timed_options {
      for good in [time, "{time}00"] {
        expect complaint_about(option, "{prefix}{good}").contains("no such file")
      }

      for bad in [off_step, "{time}5", "{time}0000000000000000001"] {
        message = complaint_about(option, "{prefix}{bad}")
        expect message.starts_with("droop: {option} ") and message.contains("half milliseconds")
      }
    }
  )
}

test "every option's time goes up to a billion seconds" with scenarios {
  with_tool(
    () => for (option, prefix) in timed_options {
      expect complaint_about(option, "{prefix}1000000000").contains("no such file")
      expect complaint_about(option, "{prefix}1000000000.0005").starts_with("droop: {option} ")
    }
  )
}

test "a repeating press wears the battery out" with scenarios {
  with_tool(() => {
    expect run_command("doorbell --capacity 0.01 --press ring@0+0.2").stdout.contains("is dead")
  })
}

// Saving has the same rules for a whole sound and for a clip.
const whole_or_clip = ["", "--from 0.01 --markers"]

test "the sound is saved even if nobody reads the log" with scenarios {
  part = each(whole_or_clip)
  with_tool(() => {
    process = scenarios.start_command("beep {part} -o unread.wav")
    process.close_output()
    expect process.wait_for_exit(1m) == 0
    expect run_command("beep {part} -o read.wav").exit_code == 0
    expect read_file_bytes("unread.wav") == read_file_bytes("read.wav")
  })
}

test "the log is whole even if the sound can't be saved" with scenarios {
  part = each(whole_or_clip)
  with_tool(() => {
    log = run_command("greedy --capacity 0.03").stdout
    scenarios.set_disk_fault(:full)
    for out in ["out.wav", "missing/out.wav"] {
      result = run_command("greedy --capacity 0.03 {part} -o {out}")
      expect result.exit_code == 3 and result.stdout == log
    }
  })
}

test "any unusable output exits with 3, and gives the whole log" with scenarios {
  obstacle = each("missing/folder", "beep/folder", "locked", "circle", "a".repeat(300))
  out = obstacle + each("", "/", "/out.wav")
  part = each(whole_or_clip)
  with_tool(() => {
    scenarios.main_host().edit_disk(disk => disk.denied = ["locked", "locked/out.wav"])
    file_details.make_symlink("circle", "circle")
    result = run_command("beep {part} -o {out}")
    expect result.exit_code == 3 and result.stderr.starts_with("droop: the sound wasn't saved")
    expect result.stdout == run_command("beep").stdout
  })
}

test "the sound is saved whole or not at all, whatever fails" with scenarios {
  part = each(whole_or_clip)
  with_tool(() => {
    scenarios.write_file("out.wav", "old")
    scenarios.check_all_or_nothing("beep {part} -o out.wav")
  })
}

test "a signal at any moment leaves the old sound or the whole new one, and nothing else"
    with scenarios {
  signal: unix.SignalKind = each(:int, :term, :hup)
  (out, delay) = (each("sounds/out.wav", "link.wav"), 1ms * each(0..20))
  part = each(whole_or_clip)
  with_tool(() => {
    expect run_command("beep {part} -o whole.wav").exit_code == 0
    scenarios.write_file("sounds/out.wav", "old")
    file_details.make_symlink("sounds/out.wav", "link.wav")

    process = scenarios.start_command("beep {part} -o {out}")
    _ = tasks.sleep(delay)
    process.signal(signal)
    exit_code = process.wait_for_exit(1s)
    expect io.list_names("sounds") == ["out.wav"]

    is_saved = read_file_bytes("sounds/out.wav") == read_file_bytes("whole.wav")
    expect is_saved or read_file("sounds/out.wav") == "old"
    expect exit_code == Int(signal.exit_code()) or (exit_code == 0 and is_saved)
    if is_saved { expect process.stderr() == "" }
  })
}

// This follows each option to the toy, and each of the toy's numbers to its line of the log.
test "the log for any options has the plain model's events, end and account" (cross: Bool)
    with scenarios {
  (capacity, percent, ohms) = (1 + Sim.below(20), 100 - Sim.below(90), 1 + Sim.below(60))
  (microfarads, low) = (47 + Sim.below(1000), 1600 - Sim.below(1600))
  (high, press_ms, length_ms) = (low + 1 + Sim.below(2000), Sim.below(300), 600 - Sim.below(600))
  most = min(capacity * percent * 36_000 / microfarads, 4500)
  precharge = sim.one_of([0, most, Sim.below(most + 1)])
  source = "{greedy_tune}\nbutton b\nlamps 1\nplay C5:0.1"

  tune = assembler.assemble(source)
  var plain = PlainToy(
    Rom(tune, if cross { [Crossing { first: 0, second: 1 }] } else { [] }),
    Thresholds { low: low * 1000, high: high * 1000 },
    Condition { capacity, fill: percent * 10_000, fresh_resistance: ohms },
    microfarads,
    precharge * 1000,
  )
  var switches = List<(Int, Bool, Int)>(), step = 0, ending = "time is up"
  loop {
    if plain.motor_speed() == 0 and plain.is_dead() { ending = "the battery is dead" }
    if plain.motor_speed() == 0 and plain.chip.is_asleep and step > 2 * press_ms {
      ending = "the toy is asleep"
    }

    if ending != "time is up" or step == 2 * length_ms { break }

    was_on = plain.is_on
    if step == 2 * press_ms { plain.press(tune.buttons["b"]) }
    plain.step()
    if plain.is_on != was_on { switches.push((5 * step, plain.is_on, plain.voltage / 1000)) }
    step += 1
  }

  with_tool(() => {
    scenarios.write_file("tune", source)
    log = run_command(
      [
        "tune --capacity {thousandths(capacity)} --charge {percent} --resistance {ohms}",
        "--capacitor {microfarads} --reset-below {thousandths(low)} --restart-at {thousandths(high)}",
        "--press b@{thousandths(press_ms)} --length {thousandths(length_ms)}",
        "--precharge {thousandths(precharge)}",
        if cross { "--cross 0:1" } else { "" },
      ].join(" ")
    ).stdout

    expect lines_with(log, " V")
        .map(words => (number(words[0]), words[2] == "start", number(words[3])))
      == switches
    expect lines_with(log, "{ending}, after {switches.size / 2} reset")
        .map(words => number(words[0]))
      == [5 * step]

    labels = ["by chip", "by speaker", "by lamps", "by motor", "in capacitor", "in battery"]
    amounts = labels.map(label => number(lines_with(log, label)[0][3]))
    expect amounts[..4] == plain.bills
      and amounts[4..] == [plain.capacitor, plain.ready + plain.reserve]
  })
}

fn thousandths(count: Int) -> Text { "{count / 1000}.{(count % 1000).zero_pad(3)}" }

// Records a tune as out.wav, and returns the samples. Its log has to have this CRC-32.
fn samples_of(source: Str, options: Str, log_crc: u32) -> List<i16> {
  scenarios.write_file("tune", source)
  result = run_command("tune {options} -o out.wav")
  expect result.exit_code == 0 and crc.crc32(0, result.stdout) == log_crc

  file = saved_file("out.wav")
  expect markers_in(file).is_empty()
  samples_in(file)
}

const soft = "voice triangle\nfade off"
const soft_until_pressed = "{soft}\nplay A4:300\nsleep\nbutton b"

test "a note dies away in its own voice at the tune's end" with scenarios {
  with_tool(() => {
    audio = samples_of("{soft}\nplay A4", "", log_crc: 1_746_576_374)
    expect audio[25_175..][..3] == [-21_415, -20_005, -19_135]
    expect largest_jump(audio) <= 1410
  })
}

test "a note dies away in its own voice at every reset" with scenarios {
  source = "{soft}\nlamps 3\nlabel a\nplay C4 E4 G4\njump a"
  with_tool(() => {
    audio = samples_of(source, "", log_crc: 3_821_386_972)
    expect audio[1_772_831..][..3] == [-8268, -7923, -7579]
    expect largest_jump(audio) <= 968
  })
}

test "a note dies away in its own voice when a button chooses another" with scenarios {
  source = "{soft_until_pressed}\nvoice pulse\nplay C5"
  with_tool(() => {
    audio = samples_of(source, "--press b@0.25", log_crc: 3_218_804_784)
    expect audio[11_999..][..3] == [4120, 3949, 3777]
    expect audio[36_191..][..3] == [-2484, -2378, -2275]
  })
}

test "a note dies away in its own voice at the start of another core's section" with scenarios {
  source = "{soft_until_pressed}\nplay -"
  with_tool(() => {
    audio = samples_of(source, "--capacity 150 --press b@131.072", log_crc: 4_291_533_291)
    expect audio[6_291_455..][..3] == [20_678, 19_816, 18_955]
  })
}

test "a button's note dies away in its own voice when it resets the toy" with scenarios {
  source = "play C5\nsleep\nbutton b\nvoice saw\nfade off\nlamps 3\nplay C7>C5:2"
  options = "--charge 30 --resistance 14 --capacitor 47 --press b@1"
  with_tool(() => {
    audio = samples_of(source, options, log_crc: 1_616_631_631)
    expect audio[48_335..][..3] == [-5547, -5312, -5082]
  })
}

test "a note that a press starts at once is in the square voice from the first" with scenarios {
  with_tool(() => {
    _ = samples_of("{soft_until_pressed}\nplay C5", "--press b@0.25", log_crc: 4_147_397_364)
    expect read_file_bytes("out.wav").map(file => crc.crc32(0, file)) == 1_554_580_774
  })
}

test "a note keeps its voice through a `voice` line, and dies away in it" with scenarios {
  with_tool(() => {
    audio = samples_of("{soft}\nplay A4\nvoice square\nplay -\n", "", log_crc: 4_036_854_691)
    expect audio[25_175..][..3] == [-21_415, -20_746, -19_847]
    expect largest_jump(audio) <= 1376
  })
}

test "a note keeps its voice until the next one takes over" with scenarios {
  source = "{soft}\nplay A4\nvoice square\nvolume 1\nplay C5\n"
  with_tool(() => {
    audio = samples_of(source, "", log_crc: 3_458_655_280)
    expect audio[25_199..][..3] == [-2566, -1645, -806]
    expect largest_jump(audio) <= 2351
  })
}

test "raising the volume doesn't make a quiet note pop" with scenarios {
  with_tool(() => {
    audio = samples_of("fade off\nvolume 1\nplay A4\nvolume 15\nplay -\n", "", log_crc: 45_516_555)
    expect audio[24_863..][..3] == [-1182, -1182, -1182]
    expect audio.map(sample => Int(sample).abs()).max() == 1183
  })
}

test "a note at volume 0 stays silent when the volume is raised" with scenarios {
  source = "fade off\nvolume 0\nplay A4\nvolume 15\nplay -\n"
  with_tool(() => {
    expect samples_of(source, "", log_crc: 3_859_411_029) == List.filled(48_912, i16(0))
  })
}

const short_loop = "loop --capacity 0.1 --length 3"
const honking = "horn --capacity 0.05 --press horn@1+0.5 --press horn@1.555 --length 4.5"

// Saves a clip as clip.wav, and returns that. The log has to be the plain one and then this line.
fn clip_of(toy: Str, options: Str, line: Str) -> List<u8> {
  expect run_command("{toy} {options} -o clip.wav")
    == CommandResult { stdout: "{run_command(toy).stdout}\n{line}\n" }
  saved_file("clip.wav")
}

test "a clip of the first stutters has them marked, but not the reset that it stops at"
    with scenarios {
  with_tool(() => {
    options = "--from reset:1-2 --to reset:3 --markers"
    file = clip_of(short_loop, options, "Clip from 0.3220 s to 2.8825 s, with 2 resets")
    expect file.le32(40) == 2 * 122_904 and samples_in(file)[..3] == [9465, 9116, 8760]
    expect markers_in(file)
      == [(96_000, "reset 1"), (100_008, "start 2"), (110_016, "reset 2"), (114_192, "start 3")]
  })
}

test "a clip marks the reset that it begins at, and two events that share a sample" with scenarios {
  with_tool(() => {
    options = "--from 1.4695 --to 1.601 --markers"
    file = clip_of(honking, options, "Clip from 1.4695 s to 1.6010 s, with 1 reset")
    expect file.le32(40) == 2 * 6312 and samples_in(file)[..3] == [560, 538, 516]
    expect markers_in(file)
      == [(0, "reset 1"), (1464, "press horn"), (4104, "press horn"), (4104, "start 2")]
  })
}

test "a marked clip in which nothing happens has neither chunk" with scenarios {
  with_tool(() => {
    line = "Clip from 0.5000 s to 1.0000 s, with 0 resets"
    expect clip_of(honking, "--from 0.5 --to 1 --markers", line).size == 44 + 48_000
  })
}

test "a clip can run from the last start to a little after the last reset" with scenarios {
  with_tool(() => {
    line = "Clip from 40.5250 s to 40.8345 s, with 1 reset"
    file = clip_of("loop --capacity 0.1", "--from start:last --to reset:last+0.25", line)
    expect file.size == 44 + 2 * 14_856
  })
}

test "a clip whose places are outside the run is the whole recording" with scenarios {
  with_tool(() => {
    file =
      clip_of(honking, "--from end-60 --to 99", "Clip from 0.0000 s to 4.5000 s, with 7 resets")
    expect run_command("{honking} -o whole.wav").exit_code == 0
    expect file.size == 44 + 2 * 216_000 and read_file_bytes("whole.wav") == file
  })
}

test "neighboring clips join up, by both ways of saving" with scenarios {
  (cut, out) = (each("0.0005", "reset:1", "start:2+0.0005", "end-0.0005"), each("a.wav", "link"))
  with_tool(() => {
    file_details.make_symlink("a.wav", "link")
    [whole, first, second] = ["", "--to {cut}", "--from {cut}"].map(options => {
      expect run_command("{honking} {options} -o {out}").exit_code == 0
      saved_file("a.wav")
    }) else panic("there are three")

    expect concat([first[44..], second[44..]]) == whole[44..]
  })
}

test "a clip that can't be found gives the plain log, and leaves the old file" with scenarios {
  empty = "the clip is empty, since --to isn't after --from"
  (options, message) = each(
    ("--from reset:4", "reset:4 never happens"),
    ("--from 9 --to start:5-1", "start:5 never happens"),
    ("--from reset:2 --to start:2 --markers", empty),
    ("--from 4 --to 5", empty),
    ("--to 0", empty),
  )

  with_tool(() => {
    scenarios.write_file("out.wav", "old")
    log = run_command(short_loop).stdout
    expect run_command("{short_loop} {options} -o out.wav")
      == CommandResult { exit_code: 2, stdout: log, stderr: "droop: {message}\n" }
    expect read_file("out.wav") == "old"
  })
}

test "the clips' logs have the checksums that were asked for" with scenarios {
  (arguments, log_crc): (Text, u32) = each(
    ("{short_loop} --from reset:1-2 --to reset:3 --markers", 3_232_056_477),
    ("loop --capacity 0.1 --from start:last --to reset:last+0.25", 3_839_363_662),
    ("{honking} --from 1.4695 --to 1.601 --markers", 1_766_287_508),
    ("{honking} --from end-60 --to 99", 1_793_542_369),
    ("{short_loop} --from reset:4", 467_552_869),
  )

  with_tool(() => {
    expect crc.crc32(0, run_command("{arguments} -o clip.wav").stdout) == log_crc
  })
}

test "a precharge gives one long groan from full pitch, even on a tired battery" with scenarios {
  log = """
        0.0000 s  start  4.500 V
        2.7160 s  reset  1.599 V  after 2.7160 s
        2.7165 s  end    the battery is dead, after 1 reset

    Charge, in picocoulombs
      drawn by chip               4,022,589,000
      drawn by speaker           75,808,080,000
      drawn by lamps             56,872,593,500
      drawn by motor                          0
      left in capacitor          75,194,481,161
      left in battery           166,102,256,339
      at the start              378,000,000,000

    """

  with_tool(() => {
    expect run_command("loop --charge 15 --capacitor 47000 --precharge 4.5")
      == CommandResult { stdout: log }
  })
}

const barely_started = "loop --charge 8 --capacitor 22000 --precharge 2.4"

test "the precharged toys' logs have the checksums that were asked for" with scenarios {
  (arguments, log_crc): (Text, u32) = each(
    ("loop --capacitor 100000 --precharge 4.5 --length 2", 2_515_467_950),
    ("loop --capacity 0.1 --precharge 1.234 --length 3", 3_567_660_948),
    ("{barely_started} --from start:1 --to reset:1 --markers -o groan.wav", 2_116_708_843),
    ("loop --charge 8 --capacitor 22000 --precharge 2.399", 2_671_534_415),
    ("horn --capacity 0.05 --precharge 3 --press horn@0 --length 2", 2_176_021_631),
    ("loop --capacity 0.1 --precharge 0 --length 3", 467_552_869),
  )

  with_tool(() => {
    result = run_command(arguments)
    expect result.exit_code == 0 and crc.crc32(0, result.stdout) == log_crc
  })
}

test "a start at time 0 is start:1, and is marked on sample 0" with scenarios {
  with_tool(() => {
    options = "--from start:1 --to reset:1 --markers"
    file = clip_of(barely_started, options, "Clip from 0.0000 s to 0.5030 s, with 0 resets")
    expect file.le32(40) == 2 * 24_144 and markers_in(file) == [(0, "start 1")]
  })
}

test "a press at time 0 comes before a precharged toy's start, and is acted on" with scenarios {
  with_tool(() => {
    toy = "doorbell --precharge 4.5 --press ring@0"
    file = clip_of(toy, "--to 0.05 --markers", "Clip from 0.0000 s to 0.0500 s, with 0 resets")
    expect markers_in(file) == [(0, "press ring"), (0, "start 1")]
    expect samples_in(file)[2000..][..3] != [0, 0, 0]
  })
}

test "a precharge that's out of range or malformed is a wrong option" with scenarios {
  volts = each("4.501", "-0.001", "1.2345", "full", "99999999999999999999")
  with_tool(() => {
    result = run_command("loop --precharge {volts}")
    expect result.exit_code == 2 and result.stdout == "" and result.stderr.contains("--precharge")
  })
}

test "a precharge may take all of the battery's charge, but no more" with scenarios {
  toy = "loop --capacitor 1000000 --length 0.5"
  with_tool(() => {
    log = run_command("{toy} --precharge 2.52").stdout
    expect log.starts_with("    0.0000 s  start  2.520 V\n")
    expect lines_with(log, "left in battery")[0][3] == "0"
    expect lines_with(log, "at the start")[0][3] == "2,520,000,000,000"

    message = "--precharge needs more charge than the battery holds, with this --capacitor"
    for options in ["--precharge 2.521", "--charge 0 --precharge 0.001"] {
      expect run_command("{toy} {options} -o out.wav")
        == CommandResult { exit_code: 2, stderr: "droop: {message} (see --help)\n" }
      expect read_file("out.wav") is none
    }
  })
}

test "--help lists --precharge" with scenarios {
  with_tool(() => {
    expect run_command("--help").stdout.contains("--precharge VOLTS")
  })
}
