// Wrong options, and the times that options take.
import sim
import server/scenarios { CommandResult, run_command }
import /src/main { lines_with, number, soft_until_pressed, with_tool }
import ./expected { expected_log }

test "a mistake in the command line exits with 2" with scenarios {
  mistakes = [
    "",
    "missing",
    "beep --capacity 0",
    "beep --charge 100.1",
    "beep --resistance 0",
    "beep --capacitor 46",
    "beep --reset-below 2.4",
    "beep --restart-at 4.6",
    "beep --cross 1:1",
    "beep --press ring@1",
    "doorbell --press ring",
    "beep --length -1",
    "beep --from 0",
    "beep --to end",
    "beep --markers",
    "beep --from reset:0 -o out.wav",
    "beep --to 0.0001 -o out.wav",
    "beep --from 0 -o ./beep",
  ]

  with_tool(
    () => for arguments in mistakes {
      expect run_command(arguments) is CommandResult { exit_code: 2, stdout: "", .. }
    }
  )
}

test "--length and --press take half milliseconds, as the log has them" with scenarios {
  with_tool(() => {
    scenarios.write_file("times", "{soft_until_pressed}\nplay C5\n")
    result = run_command("times --press b@0.2505+0.3005 --length 1.2345")
    expect result.exit_code == 0
    expect result.stdout == expected_log("half_milliseconds")
    expect lines_with(result.stdout, "press").map(words => number(words[0]))
      == [2505, 5510, 8515, 11_520]
    expect result.stdout.contains(" 1.2345 s  end    time is up")
  })
}

test "a press between two half milliseconds is told why it's wrong" with scenarios {
  with_tool(() => {
    result = run_command("doorbell --press ring@0.2503")
    expect result.exit_code == 2 and result.stdout == ""
    expect result.stderr.contains("--press") and result.stderr.contains("half milliseconds")
  })
}

// Each option that has a time in it, with the text before that time.
const timed_options = [
  ("--length", ""),
  ("--press", "ring@"),
  ("--press", "ring@1+"),
  ("--from", ""),
  ("--to", "end-"),
]

// The tune is missing, so options that are accepted get as far as saying that.
fn complaint_about(option: Str, value: Str) -> Text {
  result = run_command("missing -o out.wav {option} {value}")
  expect result.exit_code == 2 and result.stdout == ""
  result.stderr
}

type LogSteps = Int where 0 < it < 2_000_000_000_000

test "every option takes any time that a log can have, and none in between" (steps: LogSteps)
    with scenarios {
  time = "{steps / 2000}.{(steps % 2000 * 5).zero_pad(4)}"
  off_step = "{steps / 2000}.{(steps % 2000 * 5 + 1 + Sim.below(4)).zero_pad(4)}"
  with_tool(
    () => for (option, prefix) in timed_options {
      for good in [time, "{time}00"] {
        expect complaint_about(option, "{prefix}{good}").contains("no such file")
      }

      for bad in [off_step, "{time}5", "{time}0000000000000000001"] {
        message = complaint_about(option, "{prefix}{bad}")
        expect message.starts_with("droop: {option} ") and message.contains("half milliseconds")
      }
    }
  )
}

test "every option's time goes up to a billion seconds" with scenarios {
  with_tool(
    () => for (option, prefix) in timed_options {
      expect complaint_about(option, "{prefix}1000000000").contains("no such file")
      expect complaint_about(option, "{prefix}1000000000.0005").starts_with("droop: {option} ")
    }
  )
}
