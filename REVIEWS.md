# Reviews

## 2027-01-08, at b6b6ac9

### Bugs
**1. A note that's followed by `voice` and then silence ends in a loud click.** Save this with `-o`
and no other option:

    voice triangle
    fade off
    play A4
    voice square
    play -

- Right: the triangle note dies away as a triangle, with no click. NOTES.md's rule 9 says "A note dies
  away in its own voice, whatever silences it", and no note here is ever played in the square voice.
  With the last two lines swapped, no two neighboring samples differ by more than 1,688.
- Seen: sample 25,175 is -21,415 and the next is 16,425. The note becomes a square wave for half a
  millisecond, and dies away as one. That jump of 37,840 is larger than the 37,156 that the owner
  reported in "a note that's cut off ends in a click".
- It's the same with `sleep` or the tune's end in place of the rest. With `voice pulse` the jump is
  42,972, with `voice noise` 26,034, and without `fade off` 9,349. So it comes up whenever a part in a
  new voice begins with a rest.
- NOTES.md does say that a note "rings on" during a command, but not that it changes voice. The claim
  on voices holds, since it covers only the last half millisecond.

### For the owner to decide
- **Should `volume` change a note that has had its time?** `fade off`, `volume 1`, `play A4`,
  `volume 15`, `play -` ends in a pop that peaks at 17,724, where the note peaks at 1,183. Even a note
  at `volume 0` pops. It's like bug 1, but no rule forbids it.
- **Should a toy that can never start be called dead at once?** The carousel with
  `--capacitor 1000000` never starts, since the battery can't fill that to 2.4 V. But it's only called
  dead after 91 s of silence, or 6,815 s with `--resistance 1000`. README.md called it proved that a
  run stops at the first step where nothing could start the toy, and now says what is proved.
- **Does "about three times as long as the log" hold for millions of markers saved through a link?**
  The ray gun with `--capacity 150 --length 1000` and five of `--press fire@0+0.001` logs in 0.6 s.
  Through a link, its clip takes 1.6 s unmarked and 4.4 s marked. Saved directly and marked, it takes
  2.3 s. Only extreme input shows it, so it isn't counted as a bug.
- **Should a tune whose lines end in a bare CR be refused?** If it begins with a comment, all of it is
  taken as that comment. The result is silence, exit code 0 and no warning.
- NOTES.md's open question still stands. `--capacitor 560000 --precharge 4.5` takes all of the default
  battery and plays, and `--capacitor 560001` is refused.

### What was tried, and was right
- About 2,750 drawn toys, with extreme batteries, thresholds, precharges, presses and crossings. The
  charge added up, and the log was the same with and without `-o`, as was the file through a link.
- About 5,250 clips of those, compared byte for byte with the whole recording and with markers built
  from the log. Also the sizes of clips that fill a WAV file, one with 4.3 million markers.
- The edges of `--precharge`, oddly written numbers, presses at 0, and README.md's figures for the
  carousel, the long groan and the first clip.
- Tunes that are empty, have tabs and CR LF, come from a pipe, or have 65,535 instructions or buttons.
- Saving over the tune by roundabout paths, long and non-UTF-8 names, two saves to one name at once,
  a closed standard output, `nohup`, a kill and then another save, and each stopping signal while
  the log's reader is stalled.
- Slow toys on a button cell. Five million resets take 5 s, a press every millisecond 14 s, and an idle
  loop with 15 crossings 15 s. With 120 crossings, which nobody needs, it takes 54 s.
