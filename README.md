# droop

droop makes the sound of an electronic toy whose battery is dying, for sound designers who want those
groans without waiting for a real battery to fail. You give it a short tune, and it simulates a toy
whose speaker, lamps and motor all drain one weak battery. As the voltage falls, the toy's clock
slows down, so the tune droops, stutters and restarts. droop saves the sound as a WAV file (48 kHz,
16 bits, mono), and prints a log of what happened.

## A first sound
A tune is a text file. This is the whole of tunes/carousel.tune, which plays a few bars over and
over, and switches its lamps and its motor as it goes. [Tunes](#tunes) explains each command.

    ; A wind-down carousel: "Pop Goes the Weasel", around and around.
    tempo 330
    voice square
    label top
      lamps 1
      play C5:2 C5 D5:2 D5 E5 G5 E5 C5:2 G4
      lamps 2
      motor on
      play C5:2 C5 D5:2 D5 E5:3 C5:2 G4
      play C5:2 C5 D5:2 D5 E5 G5 E5 C5:3
      lamps 3
      play A5>A6:1 -:2 D5:2 F5 E5:3 C5:2
      motor off
      lamps 0
      play -
      jump top

Run these two commands in the project's folder. The first builds the program as tmp/main, and the
second plays the tune until the battery is dead.

    stet build
    tmp/main tunes/carousel.tune -o carousel.wav

You get 103 seconds of sound in carousel.wav. The tune sags for half a minute, keeps restarting
whenever the motor kicks in, and ends in hiccups that grow further and further apart. You also get
this log, whose middle is left out here:

```
    0.0135 s  start  2.443 V
   27.9790 s  reset  1.599 V  after 27.9655 s
   28.0290 s  start  2.400 V
   31.2985 s  reset  1.591 V  after 3.2695 s
...
   95.2655 s  reset  1.599 V  after 0.0900 s
  102.7995 s  end    the battery is dead, after 72 resets

Charge, in picocoulombs
  drawn by chip              73,453,030,500
  drawn by speaker        1,128,316,734,000
  drawn by lamps            563,813,305,000
  drawn by motor            533,142,485,500
  left in capacitor           5,272,645,910
  left in battery           216,001,799,090
  at the start            2,520,000,000,000
```

### Reading the log
The toy runs from a capacitor, which is a small store of charge that the battery keeps refilling.
The log's voltages are the capacitor's. Each line begins with its time in the sound, which counts
from the moment that the battery goes in.

- `start` means that the voltage has risen to the higher threshold (2.4 V here), so the toy has come
  on. It plays its tune from the top, unless a button has just been pressed.
- `reset` means that the voltage has fallen below the lower threshold (1.6 V here), so the toy has
  gone off. `after` says how long it had been on. While it's off, the battery recovers a little and
  refills the capacitor, which is why the toy can start again.
- `press` names a button that you pressed with `--press`, and says if the toy was off at the time.
- `end` says why the sound stops. Either the battery is dead and can never restart the toy, or the
  toy is asleep with no press to come, or the time is up. In the first two cases, the sound goes on
  until the motor has stopped.

The table after the log says where the battery's charge went. Its first six rows add up to the last.
A picocoulomb is a very small unit, and a milliamp-hour (mAh) is 3,600,000,000,000 of them.

## Things to try

    # Long, slow groans from a large capacitor, and a buzz from a small one
    tmp/main tunes/carousel.tune --capacitor 10000 --restart-at 2.8 -o groan.wav
    tmp/main tunes/carousel.tune --charge 20 --capacitor 47 -o buzz.wav

    # One long groan, which begins in tune and sinks for 17 seconds
    tmp/main tunes/carousel.tune --charge 60 --capacitor 300000 --precharge 4.5 -o long-groan.wav

    # A ray gun whose two buttons are each pressed every nine seconds
    tmp/main tunes/raygun.tune --press fire@1+9 --press siren@4+9 -o raygun.wav

    # Circuit bending
    tmp/main tunes/carousel.tune --cross 0:2 --cross 1:4 -o bent.wav

    # A real button cell: four hours of sound (1.4 GB), in a third of a second
    tmp/main tunes/carousel.tune --capacity 150 -o whole.wav

## Options
| Option | Default | What it sets |
|-|-|-|
| `-o FILE` | | The WAV file. Without it, you get only the log |
| `--capacity MAH` | 0.7 | The battery's size, and so how long the decline takes |
| `--charge PERCENT` | 100 | How full it is. It gives 4.5 V when full, and under 2.4 V below 8.6% |
| `--resistance OHMS` | 8 | Its resistance when full, which grows twentyfold as it empties |
| `--capacitor MICROFARADS` | 2200 | The storage capacitor, and so the pace of the stutter |
| `--precharge VOLTS` | 0 | The capacitor's voltage at time 0, up to 4.5 |
| `--reset-below VOLTS` | 1.6 | The lower threshold, below which the toy goes off |
| `--restart-at VOLTS` | 2.4 | The higher threshold, at which it comes on |
| `--press BUTTON@TIME` | | A press, in seconds. `fire@1+9` repeats it every 9. Give as many as you like |
| `--cross WIRE:WIRE` | | Swaps two of the wires (0 to 15) that choose which part of the tune is read, and so scrambles it. Low ones change the most. Give as many as you like, and they apply in order |
| `--length SECONDS` | | When to stop, if the toy is still going |
| `--from PLACE` | 0 | Where a clip begins |
| `--to PLACE` | `end` | Where a clip stops |
| `--markers` | | Marks a clip's starts, resets and presses |

Seconds have to be whole half milliseconds, as the log's are, up to 1,000,000,000.

A precharge fills the capacitor before the sound begins. It's taken from the battery, even one whose
own voltage is lower, and the battery begins with what's left, as if it had had a long rest. That
happens once, and takes no time. If it reaches `--restart-at`, the toy starts at `0.0000 s`, which
is `start:1` for a clip. It's a wrong option if it needs more than the battery holds: at 4.5 V, each
100,000 microfarads take 0.125 mAh.

A sound is cut off, with a warning, at the 12.4 hours that a WAV file holds. The log then says that
the time is up, as it does for `--length`.

The exit code is 1 for a mistake in the tune, 2 for a wrong option, a tune that can't be read or a
clip that can't be found, and 3 if the output couldn't be written.

## Clips
Any of `--from`, `--to` and `--markers` saves just a clip of the sound, and needs `-o`.

    # A button cell's first stutters, from ten seconds before the first reset
    tmp/main tunes/carousel.tune --capacity 150 --from reset:1-10 --to reset:10 --markers -o first.wav

    # One hiccup, from a start to the next
    tmp/main tunes/carousel.tune --capacity 150 --from start:7000 --to start:7001 -o hiccup.wav

| Place | When it is |
|-|-|
| `2.5` | That many seconds after the battery went in |
| `start:3`, `reset:3` | The log's third start or reset |
| `start:last`, `reset:last` | Its last one |
| `end` | Its end line |

All but the first may add or take away seconds, as in `reset:last+0.25` or `end-60`. A place before
0 or past the end moves to there.

A clip includes its first moment and not its last, and nothing is faded, so neighboring clips join
exactly. It may begin at any time, even after 12.4 hours. If it and its markers are too large for a
WAV file, it's cut off with a warning.

You get the whole log, as you would without `-o`, and `--length` still counts from 0. A last line
says what the file holds:

    Clip from 5605.7935 s to 5671.3625 s, with 9 resets

If a start or reset never happens, or `--to` isn't after `--from`, you get just the log and an error,
and any old file is left alone.

Markers are named like `start 3`, `reset 2` and `press horn`, and are numbered through the whole run.
They're in WAV's standard `cue ` and `adtl` chunks, for sound editors to show.

## Tunes
A tune has one command on each line, and `;` starts a comment. Lines may end in any mix of LF, CR and
CR LF. The toy plays from the top each time it starts, and sleeps if it reaches the bottom.

| Command | What it does |
|-|-|
| `play C5 F#5:2 C4>G5:0.5 -:3` | Plays notes (C0 to B8), slides (`>`) and rests (`-`). Each lasts a beat, or the beats after its `:` (0.01 to 1000) |
| `tempo 120` | Sets the beats a minute (1 to 1000) for the lines below it in the file |
| `voice square` | Or `pulse`, `triangle`, `saw` or `noise`, for the notes that begin after it |
| `fade slow` | Or `fast` or `off`. How quickly each note dies away |
| `volume 15` | 0 to 15. It can turn a ringing note down, but never up. A louder note draws more current |
| `lamps 0` | Lights 0 to 3 lamps |
| `motor off` | Or `on`. It gulps current as it starts, and its cam makes the pitch wobble |
| `label NAME`, `jump NAME` | Names a place, and goes there |
| `button NAME` | A label that `--press NAME@TIME` also goes to |
| `sleep` | Switches everything off until a button is pressed |

The settings shown are those that the toy starts with.

The length of a note, slide or rest is rounded down to whole ticks of the toy's clock, which makes
36,000 a second at 4.5 V. So very short notes run a little fast, by 3% for 0.01 beats at `tempo 1000`.

## Speed
These are whole declines of a 150 mAh cell, saved and synced with their logs, on four cores with
AVX-512 and a disk that takes 5 GB a second. Each needs about 3.5 MB of memory. On a slower disk,
the disk sets the time.

| Toy | Sound | Resets | Time |
|-|-|-|-|
| The carousel | 4 hours, 1.4 GB | 8,000 | 0.33 s |
| The same with `--capacitor 47` | 4 hours, 1.5 GB | 370,000 | 0.37 s |
| The ray gun, with the presses and the crossings above | 10 hours, 3.6 GB | 8,000 | 0.52 s |

Any toy renders in seconds, for as much of its life as a WAV file holds, which is 12.4 hours. Without
`-o`, the log of a toy that draws little can run to days or months, and takes longer in proportion.
A tune of just `label a` and `jump a` lasts 2.6 days on that cell. Its first 12.4 hours take 5 s,
and its whole log takes 16 s.

A clip plays the whole log, and then plays the toy again as far as its own end. So a short one takes
up to about twice as long as the log alone. Even millions of markers need little memory.

Long silences are left as holes in the file, which read as zeros and take no room on most disks. If
`-o` names a symbolic link, the file is written in full by one core, which is a few times slower.

## What's proved
The compiler proves the statements in this section for every tune, wiring, battery and set of
presses. The simulation moves on half a millisecond at a time, and the proofs cover every one of
those steps, even where the program takes a shortcut for speed.

The proofs stop short of the output. Making the audio samples, wording the log and the markers'
names, printing the log and writing the file are only tested.

**No charge is lost or invented.**
- The charge that's left in the battery and the capacitor, and the charge that the chip, speaker,
  lamps and motor have drawn, always add up to what the battery began with, to the picocoulomb.
- The charge that's left stays the same while the toy is off, and falls while it's on.
- Each part is counted as drawing the current that it asks for, and less only if the capacitor runs
  out. How much each part asks for is only tested.

**A precharge is given once.**
- At time 0, the capacitor holds exactly the precharge that you asked for. The battery holds the
  remainder, and has fully recovered from giving it.
- If the precharge reaches the higher threshold, the toy starts at time 0, after any press that's
  made then.
- From then on, even at a restart, the capacitor is only refilled from the battery in the ordinary
  way. That can't lift it above the voltage that the battery would have after a long rest.

**The toy resets and restarts at its thresholds.**
- The voltage is measured once in each step, after the battery has fed the capacitor and before the
  toy draws on it. The toy goes off when that's below the lower threshold, and comes on exactly when
  it reaches the higher one. While it's off, its clock is stopped and it's back at the top of its
  tune.
- Every start, reset and press before the end is passed to the log once, in order, with its own
  time. The count of resets is right.

**Crossed wires change only what is read.**
- Playing never changes the stored tune.
- When the toy asks for an instruction by its address, it gets the one at the address that's left
  after each crossing, in order, has swapped its two wires.

**The clock follows the voltage.**
- Less voltage never gives a faster clock. A drop of 0.02 V always slows it, down to 1 V, where it
  stops.
- No tick of the clock is lost or invented, since any fraction of one is carried into the next step.
  The tempo, the pitch and the recording all count the same ticks, however the work is split among
  the computer's cores.

**A note keeps its voice, and no command turns it up.**
- A note begins with the voice and the volume that were last set.
- While it rings, no command changes its voice or has the chip drive the speaker harder. That
  `volume` and `fade` do turn it down is only tested.
- It dies away in its own voice too. Whatever silences the speaker, the voice stays the same for
  the half millisecond in which that happens.

**The log's ending is true.**
- "The battery is dead" means that no rest or press would have started the toy again. "The toy is
  asleep" means that it has power, is asleep, and has no press held or to come. Either way, it's
  silent and its motor has stopped.
- A run stops as soon as the toy is asleep like that, the battery is found to be dead, or the time
  is up. The battery is found to be dead once the toy is off, its motor has stopped, the capacitor
  is below the higher threshold, and even a long rest wouldn't bring the battery back up to that.
  With a large capacitor, this can be long after the last sound.
- No toy goes on forever. How soon it ends is only tested.
- The ending and the table of charge are those of the toy that you asked for, with your tune,
  crossings, thresholds, capacitor, battery, presses and length. The one exception is that `-o`
  limits the length to what a WAV file holds, unless it's for a clip.

**A clip is the part that you asked for.**
- A clip is of the same toy as the log, and the options for it change nothing about that toy.
- It runs from `--from` to `--to`, at the times that the log has for them, unless it's cut off. An
  unmarked clip is cut off only at the last half millisecond that fits in a WAV file. A marked one
  leaves room for its markers. How much room they need, and that it's cut no earlier than it has to
  be, are only tested.
- Its count of resets covers its first moment, and everything up to but not including its last.
- In a marked clip, each start, reset and press gets one marker on its own sample, in order and with
  the right number or button. There are no other markers.

**Two accidents are ruled out.**
- Simulating the toy never stops the program with an internal error, such as a number that's too
  large. That doesn't cover reading the tune, making the samples, printing the log, finding a clip
  or writing the file.
- The sound is saved only after the operating system has said that the output isn't the tune's file.

## What's only tested
Tests try the following on chosen and random examples, but nothing proves them for every case.

- The toy behaves as a separate, simpler simulation of it does, and the printed log has that
  simulation's numbers.
- Notes are in tune and in time, their pitch follows the voltage, and a soft note doesn't click when
  it's cut off. The samples match those of a slow, simple way of making them, and the speaker and
  the motor together don't clip, which is also checked as the program runs.
- The chip, battery, capacitor and motor follow their intended curves. Those were chosen for their
  sound, and weren't measured from a real toy.
- Tunes, options and places are read correctly, a press is held for the right time, and the WAV file
  has the right format.
- A precharge that's in range is refused only if the battery can't pay for it.
- A clip's file has just the samples that the whole recording has at those times.
- Several cores write the same file as one does, and its holes stand only for silence.
- The file is saved whole or not at all, even if a signal such as Ctrl-C stops the program.
- Each line of the log is printed within about a second of being worked out, even if no other
  follows it for long, or the disk hangs.
- The shortcuts for speed are really used, and two toys on a button cell render in seconds. They are
  the carousel, and the idle loop under [Speed](#speed) for as long as a WAV file holds.

## The code
src/toy.stet steps the circuit every half millisecond, and is the place to start reading.
src/stretches.stet and src/feed.stet have the faster loops, and src/playback.stet runs the toy to
the end. src/units.stet has the units, and converts the options into them.

src/main.stet reads the options, and src/saving.stet saves what they ask for. In src/recording.stet,
one core plays ahead for the log (src/report.stet), while others play its sections again, mix them
(src/mixer.stet) and write them (src/pieces.stet and src/drafts.stet).

For a clip, the log comes first, and finds its places (src/places.stet). Then src/clips.stet plays the
toy again (src/replays.stet), to see how much fits and to make the markers.

src/model.stet says what a whole run means, for the claims, and src/proofs/ has their lemmas.

Each module's tests are beside it, and share src/example_toys.tests and src/wav_reader.tests.
src/end_to_end/ tests the whole command, with a file for each subject, and the scripts in test/ try
the built program. `stet prove --thorough` and `stet test --thorough --scripts` check everything.

All of the arithmetic is exact, so the same arguments always give the same file, on any number of
cores. A change to how the toy behaves has to be made in the step, the faster loops and the plain
model (src/plain.tests), and changes the logs in src/end_to_end/logs/ and the checksums in
test/same_output.sh. `stet prove` fails until the step and the loops agree.
