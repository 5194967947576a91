// Pressing the toy's buttons.
import server/scenarios { CommandResult, run_command }
import /src/main { lines_with, number, saved_file, with_tool }
import ./expected { expect_log }

test "presses are logged, and the toy sleeps until the last of them" with scenarios {
  with_tool(() => {
    log = run_command("doorbell --press ring@1 --press ring@0 -o out.wav").stdout
    expect lines_with(log, "press").map(words => words.join(" "))
      == ["0.0000 s press ring, while the toy is off", "1.0000 s press ring"]
    expect 11_000 < number(lines_with(log, "the toy is asleep")[0][0]) < 11_100

    file = saved_file("out.wav")
    heard = [0.05, 0.5, 1.05].map(seconds => {
      at = 44 + (seconds * 96_000.0).to_int_clamped(0, file.size)
      file[at..at + 100].any(byte => byte != 0)
    })

    expect heard == [true, false, true]
  })
}

test "a press can repeat at every step" with scenarios {
  with_tool(() => {
    log = run_command("doorbell --press ring@0.1+0.0005 --length 0.102").stdout
    expect lines_with(log, "press").map(words => number(words[0])) == [1000, 1005, 1010, 1015]
  })
}

test "a repeating press wears the battery out" with scenarios {
  with_tool(() => {
    expect run_command("doorbell --capacity 0.01 --press ring@0+0.2").stdout.contains("is dead")
  })
}

test "of two presses at the same moment, the later one on the command line wins" with scenarios {
  with_tool(() => {
    expect_log("two_buttons --press long@1 --press short@1", "presses_at_once")
  })
}

test "a press that's a tenth of a second before the start is lost" with scenarios {
  with_tool(() => {
    expect_log("two_buttons --resistance 100 --press long@0.068", "press_too_early")
  })
}

test "a press of a button that the tune lacks is a wrong option, and is named" with scenarios {
  with_tool(() => {
    expect run_command("two_buttons --press horn@1")
      == CommandResult { exit_code: 2, stderr: "droop: the tune has no button called 'horn'\n" }
  })
}
