# Notes

## Open questions
None.

## Rules that must always hold
1. Every unit of charge that the battery began with is in the battery, in the capacitor or on the
   bill of the part that drew it.
2. Resting may bring the voltage back, but it never creates charge.
3. The toy resets when its voltage is below the lower threshold, and stays off until the higher one
   is reached.
4. Crossed wires change what is read, and never the stored tune.
5. Less voltage never makes the clock faster, and no tick is lost or invented on the way to the
   audio, so pitch and tempo droop together.
6. The recording doesn't call the battery dead while the toy could still restart.
7. A whole battery, which is a 150 mAh button cell, renders in seconds. That goes for any toy, for
   as much of its life as a WAV file holds. A log of days or months may take longer, in proportion.
8. The log has each start and reset once, at the time that it happened.
9. A note keeps the voice that it began with until it has died away or the next note takes over,
   whatever commands come between, whatever silences it, and wherever in the recording that falls.
10. A clip has exactly the samples that an unlimited recording has at those times, so neighboring
    clips join with nothing lost or repeated.
11. Every start, reset and press in a marked clip has one marker, on its own sample, and there are
    no others.
12. Asking for a clip never changes what the toy does.
13. The precharge is given only at time 0, and never again at a restart.
14. `--precharge 0` gives the same log and sound as leaving it out, and neither is slowed by the option.
15. No command makes a ringing note louder. `volume` may turn one down, but never up, not even back
    to where it was.

## Other rules
- The sound begins as the battery goes in. Without `--precharge` the capacitor is empty then, so the
  first note swoops up.
- A precharge may take all of the battery's charge. The log's "at the start" is what the battery held
  before giving it.
- The battery tops the capacitor up before the voltage is first measured, as in any other step. So a
  start at 0 may show more than the precharge.
- The thresholds are tested every half millisecond. A voltage exactly on one counts as enough.
- A note that's cut off dies away over half a millisecond. After a reset, a press or `sleep`, its
  wave holds its place meanwhile. If a press starts a new note within that time, the new one takes
  over at once, in the square voice.
- `--length`, a full WAV file and a clip's edges cut the recording and not the toy, so a note doesn't
  fade there.
- A toy that's off draws nothing. One that's asleep draws 50 microamps.
- The clock runs at 36 kHz at 4.5 V, and stops at 1 V. With a lower threshold under that, the chip
  freezes with its loads on until they pull the voltage down to the threshold.
- A press is held for a tenth of a second, and is lost if the toy is off for all of that time. Of
  two presses at the same moment, the later one on the command line wins.
- The chip acts on each press once. If it then resets, it plays from the top, even with the button
  still held.
- A press interrupts whatever is playing. Like a restart, it puts the voice, fade, volume, lamps and
  motor back to how they start.
- Each note, slide, rest and command has one address, counting from 0, except that `tempo`, `label`
  and `button` have none. A command takes half a millisecond at full speed, and the note before it
  rings on meanwhile.
- `fade`, `lamps` and `motor` act at once, even on a ringing note. Its sound still follows the
  voltage, which rises when a load is switched off.
- The ROM holds 65,535 instructions and a final `sleep`, which is left out if the tune as written
  can't reach it. A shorter tune is repeated to fill the ROM, so a crossed address always reads part
  of the tune.
- Crossed wires are swapped, and not shorted.
- Crossings apply in the order given, to every instruction that's fetched. They don't affect the
  voices' waveforms.
- The sound ends once the toy is asleep with no press to come, even if it would later reset and play
  again. `--length` can only shorten it.
- A dead or sleeping toy's sound goes on until its motor has stopped.
- The WAV file is saved whole or not at all, and never over the tune. It's saved even if the log's
  reader leaves early, and the exit code is then 0.
- Each line of the log reaches its terminal, pipe or file within about a second of being worked out,
  even while saving or for a clip, so long as the reader keeps up. Ctrl-C loses at most that last
  second's lines.
- `-o` refuses pipes, devices other than /dev/null, and links to /dev/null.
- Ctrl-C, SIGTERM and SIGHUP leave no unfinished file. A kill or a power cut may leave a hidden one,
  which the next save under that name removes.
- A place's seconds are written as `--length`'s are, but with no sign of their own. So `-1`, `+1`
  and `end+-1` are malformed, as is `reset:0`.
- If neither of a clip's places ever happens, the error names `--from`'s.
- A clip's line is printed once its file is written, just before that takes the old one's place. So
  a write that fails leaves no clip line, and a clip line that can't be printed leaves the old file.
  By way of a symbolic link, the line comes after the save, and the new file stays if it's lost.
- A clip that exactly fills a WAV file gets no warning.
- Markers that share a sample stay separate. Their ids count from 1 in each file.
- Apart from saving its own sound, which includes writing its markers, a clip takes at most about
  three times as long as the log alone.
