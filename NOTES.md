# Notes

## Open questions
- The spec doesn't say how large "a whole battery" is. The default is tiny, so that its decline is
  short enough to listen to, and the speed target is taken to be a real 150 mAh button cell. Time
  goes with the toy's life, so a toy that draws little misses that target when only the log is asked
  for. Where the carousel takes 0.8 s, a tune that ends in `label a`, `jump a` takes 39 s, and the ray
  gun pressed once an hour takes 87 s. Should those be fast too?
- "Crossed" wires are taken to be swapped, and not shorted together.
- A sleeping toy still drains its battery, so left alone it would reset in the end, and might play
  again. The recording doesn't wait for that, and ends once it's asleep with no press to come.
  The default battery would first give 13 hours of silence, but a tiny one can play again within
  seconds. Should it go on, at least as far as `--length`?
- The chip acts on a press once. If the press makes it reset, it restarts from the top, even with
  the button still held. Should it go to the button again, and stutter on that sound?
- `-o` refuses a pipe or a device other than /dev/null, since those can't be saved whole or not at
  all. Should it stream to a player? The log would then need somewhere else to go.

## Rules that must always hold
1. Every unit of charge that the battery began with is in the battery, in the capacitor or on the
   bill of the part that drew it.
2. Resting may bring the voltage back, but it never creates charge.
3. The toy resets when its voltage is below the lower threshold, and stays off until the higher one
   is reached.
4. Crossed wires change what is read, and never the stored tune.
5. Less voltage never makes the clock faster, and no tick is lost or invented on the way to the
   audio, so pitch and tempo droop together.
6. The recording doesn't call the battery dead while the toy could still restart.
7. A whole battery's decline renders in seconds.
8. The log has each start and reset once, at the time that it happened.
9. A note dies away in its own voice, whatever silences it, and wherever in the recording that falls.

## Other rules
- The sound begins as the battery goes in, with the capacitor empty, so the first note swoops up.
- The thresholds are tested every half millisecond. A voltage exactly on one counts as enough.
- A note that's cut off dies away over half a millisecond. After a reset, a press or `sleep`, its
  wave holds its place meanwhile. If a press starts a new note within that time, the new one takes
  over at once, in the square voice.
- `--length` and a full WAV file stop the recording and not the toy, so a note doesn't fade there.
- A toy that's off draws nothing. One that's asleep draws 50 microamps.
- The clock runs at 36 kHz at 4.5 V, and stops at 1 V. With a lower threshold under that, the chip
  freezes with its loads on until they pull the voltage down to the threshold.
- A press is held for a tenth of a second, and is lost if the toy is off for all of that time. Of
  two presses at the same moment, the later one on the command line wins.
- A press interrupts whatever is playing. Like a restart, it puts the voice, fade, volume, lamps and
  motor back to how they start.
- Each note, slide, rest and command has one address, counting from 0, except that `tempo`, `label`
  and `button` have none. A command takes half a millisecond at full speed, and the note before it
  rings on meanwhile.
- The ROM holds 65,535 instructions and a final `sleep`, which is left out if the tune as written
  can't reach it. A shorter tune is repeated to fill the ROM, so a crossed address always reads part
  of the tune.
- Crossings apply in the order given, to every instruction that's fetched. They don't affect the
  voices' waveforms.
- A dead or sleeping toy's sound goes on until its motor has stopped.
- The WAV file is saved whole or not at all, and never over the tune. It's saved even if the log's
  reader leaves early, and the exit code is then 0.
- Ctrl-C, SIGTERM and SIGHUP leave no unfinished file. A kill or a power cut may leave a hidden one,
  which the next save under that name removes.
