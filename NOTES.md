# Notes

## Rules that must always hold
1. Every unit of charge that the battery began with is in the battery, in the capacitor or on the
   bill of the part that drew it. Resting may bring the voltage back, but it never creates charge.
2. The precharge is given only at time 0, and never again at a restart.
3. The toy resets when its voltage is below the lower threshold, and stays off until the higher one
   is reached.
4. Crossed wires change what is read, and never the stored tune.
5. Less voltage never makes the clock faster, and no tick is lost or invented on the way to the
   audio, so pitch and tempo droop together.
6. A note keeps the voice that it began with until it has died away or the next note takes over,
   whatever commands come between, whatever silences it, and wherever in the recording that falls.
   No command makes it louder, so `volume` may turn it down, but not even back up to where it was.
   - It rings on during the commands that follow it, and `fade`, `lamps` and `motor` act on it at
     once. Its sound still follows the voltage, which rises when a load is switched off.
   - If it's cut off, it dies away over half a millisecond. After a reset, a press or `sleep`, its
     wave holds its place meanwhile. If a press starts a new note within that time, the new one
     takes over at once, in the square voice.
   - `--length`, a full WAV file and a clip's edges cut the recording and not the toy, so it doesn't
     fade there.
7. The recording doesn't call the battery dead while the toy could still restart.
8. The log has each start and reset once, at the time that it happened.
9. Asking for a clip never changes what the toy does. A clip has exactly the samples that an
   unlimited recording has at those times, so neighboring clips join with nothing lost or repeated.
10. Every start, reset and press in a marked clip has one marker, on its own sample, and there are
    no others.
11. A whole battery, which is a 150 mAh button cell, renders in seconds. That goes for any toy, for
    as much of its life as a WAV file holds. A log of days or months may take longer, in proportion.

## Other rules
### Power
- Without `--precharge` the capacitor begins empty, so the first note swoops up.
- A precharge may take all of the battery's charge. The log's "at the start" is what the battery held
  before giving it.
- The battery feeds the capacitor before the voltage is first measured, as in any other step. So a
  start at 0 may show more than the precharge.
- A toy that's off draws nothing. One that's asleep draws 50 microamps.
- With a lower threshold under the 1 V at which the clock stops, the chip freezes with its loads on
  until they pull the voltage down to the threshold.
- A toy that's asleep with no press to come ends the sound even if it would later reset and play
  again. `--length` can only shorten a sound.

### Presses
- A press is held for a tenth of a second, and is lost if the toy is off for all of that time. The
  chip acts on it once. If the chip then resets, it plays from the top, even with the button still
  held.
- Of two presses at the same moment, the later one on the command line wins.
- A press interrupts whatever is playing. Like a restart, it puts the voice, fade, volume, lamps and
  motor back to how they start.

### Addresses
- Each note, slide, rest and command has one address, counting from 0, except that `tempo`, `label`
  and `button` have none. A command takes half a millisecond at full speed.
- The ROM holds 65,535 instructions and a final `sleep`, which is left out if the tune as written
  can't reach it. A shorter tune is repeated to fill the ROM, so a crossed address always reads part
  of the tune.
- Crossings apply to every instruction that's fetched, and don't affect the voices' waveforms.

### The log and the file
- The WAV file is saved even if the log's reader leaves early, and the exit code is then 0.
- The log's lines are as prompt in a pipe or a file as on a terminal, even while saving or for a
  clip, so long as the reader keeps up. Ctrl-C loses at most the last second's lines.
- `-o` refuses pipes, devices other than /dev/null, and links to /dev/null.
- Ctrl-C, SIGTERM and SIGHUP leave no unfinished file. A kill or a power cut may leave a hidden one,
  which the next save under that name removes.

### Clips
- A place's seconds are written as `--length`'s are, but with no sign of their own. So `-1`, `+1`
  and `end+-1` are malformed, as is `reset:0`.
- If neither of a clip's places ever happens, the error names `--from`'s.
- A clip's line is printed once its file is written, just before that takes the old one's place. So
  a write that fails leaves no clip line, and a clip line that can't be printed leaves the old file.
  By way of a symbolic link, the line comes after the save, and the new file stays if it's lost.
- A clip that exactly fills a WAV file gets no warning.
- Markers that share a sample stay separate. Their ids count from 1 in each file.
- Apart from saving its own sound, which includes writing its markers, a clip takes at most about
  three times as long as the log alone.
