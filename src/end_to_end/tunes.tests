// Reading a tune, and playing it through crossed wires.
import server/scenarios { CommandResult, read_file, read_file_bytes, run_command }
import /src/main { with_tool }
import ./expected { expect_log }

test "a mistake in the tune exits with 1" with scenarios {
  message = "droop: wrong, line 2: 'H4' isn't a note (C#5:0.5), a slide (C4>G5:2) or a rest (-:1)\n"
  with_tool(() => {
    expect run_command("wrong") == CommandResult { exit_code: 1, stderr: message }
  })
}

test "a bare CR ends a line, and so a comment" with scenarios {
  with_tool(() => {
    scenarios.write_file("returns", "; my tune\rplay C4 E4 G4\r")
    expect_log("returns", "bare_cr")

    scenarios.write_file("mixed", "; my tune\r\nplay C4\rplay H4\n")
    mixed = run_command("mixed")
    expect mixed.exit_code == 1 and mixed.stdout == "" and mixed.stderr.contains("line 3: 'H4'")
  })
}

test "crossed wires play the notes in another order, and leave the tune alone" with scenarios {
  with_tool(() => {
    scenarios.write_file("shuffled", "tempo 1000\nplay C4 E4 D4 F4")
    for arguments in ["scale -o plain", "scale --cross 0:1 -o crossed", "shuffled -o by_hand"] {
      expect run_command(arguments).exit_code == 0
    }

    expect read_file_bytes("crossed") == read_file_bytes("by_hand")
    expect read_file_bytes("crossed") != read_file_bytes("plain")
    expect read_file("scale") == "tempo 1000\nplay C4 D4 E4 F4"
  })
}

test "notes hidden after a loop don't put a toy with crossed wires to sleep" with scenarios {
  with_tool(() => {
    scenarios.write_file("hidden", "tempo 1000\nlabel top\nplay C4 D4\njump top\nplay G4")
    expect run_command("hidden --cross 0:2 --length 1").stdout.contains("time is up")
  })
}

test "two crossings that share a wire apply in the order given" with scenarios {
  source = "fade off\nlabel top\nplay C4:0.5\nlamps 3\nplay E4:0.25\nplay G4\nlamps 0\nplay -:0.5\n"
  with_tool(() => {
    scenarios.write_file("bent", "{source}jump top\n")
    expect_log("bent --cross 0:1 --cross 1:2 --capacity 0.1 --length 3", "crossed_twice")
  })
}
