// A capacitor that's charged at time 0.
import server/scenarios { CommandResult, read_file, run_command }
import /src/main { clip_of, lines_with, with_tool }
import /src/wav_reader { markers_in, samples_in }
import ./expected { expect_log }

test "a precharge gives one long groan from full pitch, even on a tired battery" with scenarios {
  log = """
        0.0000 s  start  4.500 V
        2.7160 s  reset  1.599 V  after 2.7160 s
        2.7165 s  end    the battery is dead, after 1 reset

    Charge, in picocoulombs
      drawn by chip               4,022,589,000
      drawn by speaker           75,808,080,000
      drawn by lamps             56,872,593,500
      drawn by motor                          0
      left in capacitor          75,194,481,161
      left in battery           166,102,256,339
      at the start              378,000,000,000

    """

  with_tool(() => {
    expect run_command("loop --charge 15 --capacitor 47000 --precharge 4.5")
      == CommandResult { stdout: log }
  })
}

const barely_started = "loop --charge 8 --capacitor 22000 --precharge 2.4"

test "a precharge starts the toy at time 0 if it reaches the higher threshold" with scenarios {
  with_tool(() => {
    expect_log(barely_started, "precharge_just_enough")
    expect_log("loop --charge 8 --capacitor 22000 --precharge 2.399", "precharge_just_short")
  })
}

test "a full precharge in a large capacitor keeps the toy from resetting" with scenarios {
  with_tool(() => {
    expect_log("loop --capacitor 100000 --precharge 4.5 --length 2", "precharge_full")
  })
}

test "a partial precharge brings the first start forward" with scenarios {
  with_tool(() => {
    expect_log("loop --capacity 0.1 --precharge 1.234 --length 3", "precharge_partial")
  })
}

test "--precharge 0 gives the same log as leaving it out" with scenarios {
  with_tool(() => {
    expect_log("loop --capacity 0.1 --precharge 0 --length 3", "short_loop")
  })
}

test "a press at time 0 is logged before a precharged toy's start" with scenarios {
  with_tool(() => {
    expect_log(
      "horn --capacity 0.05 --precharge 3 --press horn@0 --length 2",
      "precharge_with_press",
    )
  })
}

test "a start at time 0 is start:1, and is marked on sample 0" with scenarios {
  with_tool(() => {
    options = "--from start:1 --to reset:1 --markers"
    file = clip_of(barely_started, options, "Clip from 0.0000 s to 0.5030 s, with 0 resets")
    expect file.le32(40) == 2 * 24_144 and markers_in(file) == [(0, "start 1")]
  })
}

test "a press at time 0 comes before a precharged toy's start, and is acted on" with scenarios {
  with_tool(() => {
    toy = "doorbell --precharge 4.5 --press ring@0"
    file = clip_of(toy, "--to 0.05 --markers", "Clip from 0.0000 s to 0.0500 s, with 0 resets")
    expect markers_in(file) == [(0, "press ring"), (0, "start 1")]
    expect samples_in(file)[2000..][..3] != [0, 0, 0]
  })
}

test "a precharge that's out of range or malformed is a wrong option" with scenarios {
  volts = each("4.501", "-0.001", "1.2345", "full", "99999999999999999999")
  with_tool(() => {
    result = run_command("loop --precharge {volts}")
    expect result.exit_code == 2 and result.stdout == "" and result.stderr.contains("--precharge")
  })
}

test "a precharge may take all of the battery's charge, but no more" with scenarios {
  toy = "loop --capacitor 1000000 --length 0.5"
  with_tool(() => {
    log = run_command("{toy} --precharge 2.52").stdout
    expect log.starts_with("    0.0000 s  start  2.520 V\n")
    expect lines_with(log, "left in battery")[0][3] == "0"
    expect lines_with(log, "at the start")[0][3] == "2,520,000,000,000"

    message = "--precharge needs more charge than the battery holds, with this --capacitor"
    for options in ["--precharge 2.521", "--charge 0 --precharge 0.001"] {
      expect run_command("{toy} {options} -o out.wav")
        == CommandResult { exit_code: 2, stderr: "droop: {message} (see --help)\n" }
      expect read_file("out.wav") is none
    }
  })
}

test "--help lists --precharge" with scenarios {
  with_tool(() => {
    expect run_command("--help").stdout.contains("--precharge VOLTS")
  })
}
