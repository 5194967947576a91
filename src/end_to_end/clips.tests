// Clips, their places and their markers.
import file_details
import server/scenarios { CommandResult, read_file, read_file_bytes, run_command }
import /src/main { clip_of, saved_file, with_tool }
import /src/wav_reader { markers_in, samples_in }
import ./expected { expect_log }

const short_loop = "loop --capacity 0.1 --length 3"
const whole_loop = "loop --capacity 0.1"
const honking = "horn --capacity 0.05 --press horn@1+0.5 --press horn@1.555 --length 4.5"

// The tests below compare each clip's log with its toy's, so this makes those exact too.
test "the toys that the clips are cut from start and reset at their known times" with scenarios {
  with_tool(() => {
    expect_log(short_loop, "short_loop")
    expect_log(whole_loop, "whole_loop")
    expect_log(honking, "honking")
  })
}

test "a clip of the first stutters has them marked, but not the reset that it stops at"
    with scenarios {
  with_tool(() => {
    options = "--from reset:1-2 --to reset:3 --markers"
    file = clip_of(short_loop, options, "Clip from 0.3220 s to 2.8825 s, with 2 resets")
    expect file.le32(40) == 2 * 122_904 and samples_in(file)[..3] == [9465, 9116, 8760]
    expect markers_in(file)
      == [(96_000, "reset 1"), (100_008, "start 2"), (110_016, "reset 2"), (114_192, "start 3")]
  })
}

test "a clip marks the reset that it begins at, and two events that share a sample" with scenarios {
  with_tool(() => {
    options = "--from 1.4695 --to 1.601 --markers"
    file = clip_of(honking, options, "Clip from 1.4695 s to 1.6010 s, with 1 reset")
    expect file.le32(40) == 2 * 6312 and samples_in(file)[..3] == [560, 538, 516]
    expect markers_in(file)
      == [(0, "reset 1"), (1464, "press horn"), (4104, "press horn"), (4104, "start 2")]
  })
}

test "a marked clip in which nothing happens has neither chunk" with scenarios {
  with_tool(() => {
    line = "Clip from 0.5000 s to 1.0000 s, with 0 resets"
    expect clip_of(honking, "--from 0.5 --to 1 --markers", line).size == 44 + 48_000
  })
}

test "a clip can run from the last start to a little after the last reset" with scenarios {
  with_tool(() => {
    line = "Clip from 40.5250 s to 40.8345 s, with 1 reset"
    file = clip_of(whole_loop, "--from start:last --to reset:last+0.25", line)
    expect file.size == 44 + 2 * 14_856
  })
}

test "a clip whose places are outside the run is the whole recording" with scenarios {
  with_tool(() => {
    file =
      clip_of(honking, "--from end-60 --to 99", "Clip from 0.0000 s to 4.5000 s, with 7 resets")
    expect run_command("{honking} -o whole.wav").exit_code == 0
    expect file.size == 44 + 2 * 216_000 and read_file_bytes("whole.wav") == file
  })
}

test "neighboring clips join up, by both ways of saving" with scenarios {
  (cut, out) = (each("0.0005", "reset:1", "start:2+0.0005", "end-0.0005"), each("a.wav", "link"))
  with_tool(() => {
    file_details.make_symlink("a.wav", "link")
    [whole, first, second] = ["", "--to {cut}", "--from {cut}"].map(options => {
      expect run_command("{honking} {options} -o {out}").exit_code == 0
      saved_file("a.wav")
    }) else panic("there are three")

    expect concat([first[44..], second[44..]]) == whole[44..]
  })
}

test "a clip that can't be found gives the plain log, and leaves the old file" with scenarios {
  empty = "the clip is empty, since --to isn't after --from"
  (options, message) = each(
    ("--from reset:4", "reset:4 never happens"),
    ("--from 9 --to start:5-1", "start:5 never happens"),
    ("--from reset:2 --to start:2 --markers", empty),
    ("--from 4 --to 5", empty),
    ("--to 0", empty),
  )

  with_tool(() => {
    scenarios.write_file("out.wav", "old")
    log = run_command(short_loop).stdout
    expect run_command("{short_loop} {options} -o out.wav")
      == CommandResult { exit_code: 2, stdout: log, stderr: "droop: {message}\n" }
    expect read_file("out.wav") == "old"
  })
}
