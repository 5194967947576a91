// Saving the sound, and what's left if that fails.
import file_details
import io
import tasks
import unix
import server/scenarios { CommandResult, read_file, read_file_bytes, run_command }
import /src/main { saved_file, with_tool }
import ./expected { expected_log }

test "the WAV file is as long as the log says, and doesn't change the log" with scenarios {
  with_tool(() => {
    expect run_command("greedy --length 1.5 -o out.wav") == run_command("greedy --length 1.5")
    file = saved_file("out.wav")
    expect file.size == 44 + 144_000
    expect file[..44] == concat([
      "RIFF",
      u32(144_036).le_bytes(),
      "WAVEfmt ",
      [16, 0, 0, 0, 1, 0, 1, 0],
      u32(48_000).le_bytes(),
      u32(96_000).le_bytes(),
      [2, 0, 16, 0],
      "data",
      u32(144_000).le_bytes(),
    ])
    expect file[file.size - 100..].any(byte => byte != 0)
  })
}

test "the sound is never saved over the tune" with scenarios {
  tune = each("beep", "two_buttons")
  with_tool(() => {
    source = saved_file(tune)
    expect run_command("{tune} -o ./{tune}")
      == CommandResult { exit_code: 2, stderr: "droop: --out would overwrite the tune\n" }
    expect read_file_bytes(tune) == source
  })
}

test "an output in a missing folder gives the whole log, and makes nothing" with scenarios {
  with_tool(() => {
    names = io.list_names(".")
    result = run_command("motor -o missing/motor.wav")
    expect result.exit_code == 3 and result.stderr.contains("wasn't saved")
    expect result.stdout == expected_log("motor_coasting")
    expect io.list_names(".") == names
  })
}

test "sound that can't be saved exits with 3, and leaves the old file" with scenarios {
  with_tool(() => {
    scenarios.write_file("out.wav", "old")
    scenarios.set_disk_fault(:full)
    result = run_command("beep -o out.wav")
    expect result.exit_code == 3 and result.stderr.starts_with("droop: the sound wasn't saved")
    expect read_file("out.wav") == "old"
  })
}

// Saving has the same rules for a whole sound and for a clip.
const whole_or_clip = ["", "--from 0.01 --markers"]

test "the sound is saved even if nobody reads the log" with scenarios {
  part = each(whole_or_clip)
  with_tool(() => {
    process = scenarios.start_command("beep {part} -o unread.wav")
    process.close_output()
    expect process.wait_for_exit(1m) == 0
    expect run_command("beep {part} -o read.wav").exit_code == 0
    expect read_file_bytes("unread.wav") == read_file_bytes("read.wav")
  })
}

test "the log is whole even if the sound can't be saved" with scenarios {
  part = each(whole_or_clip)
  with_tool(() => {
    log = run_command("greedy --capacity 0.03").stdout
    scenarios.set_disk_fault(:full)
    for out in ["out.wav", "missing/out.wav"] {
      result = run_command("greedy --capacity 0.03 {part} -o {out}")
      expect result.exit_code == 3 and result.stdout == log
    }
  })
}

test "any unusable output exits with 3, and gives the whole log" with scenarios {
  obstacle = each("missing/folder", "beep/folder", "locked", "circle", "a".repeat(300))
  out = obstacle + each("", "/", "/out.wav")
  part = each(whole_or_clip)
  with_tool(() => {
    scenarios.main_host().edit_disk(disk => disk.denied = ["locked", "locked/out.wav"])
    file_details.make_symlink("circle", "circle")
    result = run_command("beep {part} -o {out}")
    expect result.exit_code == 3 and result.stderr.starts_with("droop: the sound wasn't saved")
    expect result.stdout == run_command("beep").stdout
  })
}

test "the sound is saved whole or not at all, whatever fails" with scenarios {
  part = each(whole_or_clip)
  with_tool(() => {
    scenarios.write_file("out.wav", "old")
    scenarios.check_all_or_nothing("beep {part} -o out.wav")
  })
}

test "a signal at any moment leaves the old sound or the whole new one, and nothing else"
    with scenarios {
  signal: unix.SignalKind = each(:int, :term, :hup)
  (out, delay) = (each("sounds/out.wav", "link.wav"), 1ms * each(0..20))
  part = each(whole_or_clip)
  with_tool(() => {
    expect run_command("beep {part} -o whole.wav").exit_code == 0
    scenarios.write_file("sounds/out.wav", "old")
    file_details.make_symlink("sounds/out.wav", "link.wav")

    process = scenarios.start_command("beep {part} -o {out}")
    _ = tasks.sleep(delay)
    process.signal(signal)
    exit_code = process.wait_for_exit(1s)
    expect io.list_names("sounds") == ["out.wav"]

    is_saved = read_file_bytes("sounds/out.wav") == read_file_bytes("whole.wav")
    expect is_saved or read_file("sounds/out.wav") == "old"
    expect exit_code == Int(signal.exit_code()) or (exit_code == 0 and is_saved)
    if is_saved { expect process.stderr() == "" }
  })
}
