# Reviews

## 2027-01-08, at b6b6ac9

### Bugs
**1. A note that's followed by `voice` and then silence ends in a loud click.** Save this with `-o`
and no other option:

    voice triangle
    fade off
    play A4
    voice square
    play -

- Right: the triangle note dies away as a triangle, with no click. NOTES.md's rule 9 says "A note dies
  away in its own voice, whatever silences it", and no note here is ever played in the square voice.
  With the last two lines swapped, no two neighboring samples differ by more than 1,688.
- Seen: sample 25,175 is -21,415 and the next is 16,425. The note becomes a square wave for half a
  millisecond, and dies away as one. That jump of 37,840 is larger than the 37,156 that the owner
  reported in "a note that's cut off ends in a click".
- It's the same with `sleep` or the tune's end in place of the rest. With `voice pulse` the jump is
  42,972, with `voice noise` 26,034, and without `fade off` 9,349. So it comes up whenever a part in a
  new voice begins with a rest.
- NOTES.md does say that a note "rings on" during a command, but not that it changes voice. The claim
  on voices holds, since it covers only the last half millisecond.

### For the owner to decide
- **Should `volume` change a note that has had its time?** `fade off`, `volume 1`, `play A4`,
  `volume 15`, `play -` ends in a pop that peaks at 17,724, where the note peaks at 1,183. Even a note
  at `volume 0` pops. It's like bug 1, but no rule forbids it.
- **Should a toy that can never start be called dead at once?** The carousel with
  `--capacitor 1000000` never starts, since the battery can't fill that to 2.4 V. But it's only called
  dead after 91 s of silence, or 6,815 s with `--resistance 1000`. README.md called it proved that a
  run stops at the first step where nothing could start the toy, and now says what is proved.
- **Does "about three times as long as the log" hold for millions of markers saved through a link?**
  The ray gun with `--capacity 150 --length 1000` and five of `--press fire@0+0.001` logs in 0.6 s.
  Through a link, its clip takes 1.6 s unmarked and 4.4 s marked. Saved directly and marked, it takes
  2.3 s. Only extreme input shows it, so it isn't counted as a bug.
- **Should a tune whose lines end in a bare CR be refused?** If it begins with a comment, all of it is
  taken as that comment. The result is silence, exit code 0 and no warning.
- NOTES.md's open question still stands. `--capacitor 560000 --precharge 4.5` takes all of the default
  battery and plays, and `--capacitor 560001` is refused.

### What was tried, and was right
- About 2,750 drawn toys, with extreme batteries, thresholds, precharges, presses and crossings. The
  charge added up, and the log was the same with and without `-o`, as was the file through a link.
- About 5,250 clips of those, compared byte for byte with the whole recording and with markers built
  from the log. Also the sizes of clips that fill a WAV file, one with 4.3 million markers.
- The edges of `--precharge`, oddly written numbers, presses at 0, and README.md's figures for the
  carousel, the long groan and the first clip.
- Tunes that are empty, have tabs and CR LF, come from a pipe, or have 65,535 instructions or buttons.
- Saving over the tune by roundabout paths, long and non-UTF-8 names, two saves to one name at once,
  a closed standard output, `nohup`, a kill and then another save, and each stopping signal while
  the log's reader is stalled.
- Slow toys on a button cell. Five million resets take 5 s, a press every millisecond 14 s, and an idle
  loop with 15 crossings 15 s. With 120 crossings, which nobody needs, it takes 54 s.

## 2027-01-08, at f94f74e

This looked where the review above didn't. The code is the same.

### Bugs
No new one was found. Bug 1 above is still there, with the same jump of 37,840.

### For the owner to decide
- **Should a clip of the first seconds wait for the whole log?** The ray gun with `--capacity 150
  --press fire@1+3600 --to 5` takes about a minute to save five seconds, since its log runs for 67
  days. The clips' ticket asks for the whole log, so it isn't counted as a bug. `--length 5` in place
  of `--to 5` takes 0.1 s.
- **Should the log's lines appear as they happen?** They're held until there are 16 KB of them, and
  Ctrl-C drops those. `label a`, `jump a` with `--capacity 150`, stopped after five seconds, prints no
  log at all, not even its start. So a slow run looks hung. It does say "interrupted".
- **Should `--length` and `--press` take the log's times?** The carousel resets at `31.2985 s`. `--to`
  takes that, but `--length 31.2985` and `--press fire@31.2985` are wrong options, since they allow
  only three decimals. The error for the press doesn't say that the decimals are what's wrong.
- **Should very short notes keep to the tempo?** Each is rounded down to whole ticks, and that adds
  up. At `tempo 1000`, 60,000 of `A4:0.01` on a steady 4.5 V last 35 s, and not 36 s. With ordinary
  notes it's slight: 1,000 beats at `tempo 330` end 11 ms early.
- **Should `-o` take a link to /dev/null?** It's refused with exit code 3, and the error blames
  "/dev/null (it's a pipe or a device)", though `-o /dev/null` works.

### What was tried, and was right
- The sound, measured against known answers. Every note from C0 to B8, in each voice but noise, is
  within 1.4 cents. A slide rises evenly in hertz, and the longest note lasts its 1,000 minutes. As the
  clock slowed sevenfold, a repeated note kept its 110 or 111 cycles.
- 200 drawn sets of crossings, with the order of the notes read back from the sound.
- 400 drawn tunes in the triangle voice, with resets, presses and frozen clocks. No two neighboring
  samples differed by more than 1,522, so none had a click.
- A press 0.0995 s before a start is acted on, and one 0.1 s before is lost. 50,000 separate presses,
  given in reverse order, are saved and marked in 2 s.
- All five voices give the same file without AVX-512 (under valgrind), and the carousel gives the same
  on one core as on four.
- About 40 oddly written tunes, such as UTF-16, Latin-1, pasted spaces and the program's own log. Each
  was either played as meant or refused with an error.
- Saving while the folder is renamed or removed, the hidden file is removed, or the name becomes a
  folder. Also a limit on file size, a full or non-blocking standard output, stopping and continuing,
  dangling and looping links, and `-o` naming the file that /dev/stdin reads the tune from. Each
  failure had the right exit code, and left no unfinished file. An old file's permissions are kept.
- Full WAV files from a button cell, with the shortest notes, thresholds under 1 V, or 17 million
  resets. Each took under 7 s, and one through a link took 15 s.

Not tried: files and folders that the user isn't allowed to write, since this ran as root, and a disk
that really fills up.
