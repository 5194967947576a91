import cli
import io
import system
import ./assembler
import ./battery { Battery, Condition }
import ./interrupts { Interrupted }
import ./places { NeverHappens, Place }
import ./playback { Playback }
import ./presses { Press, Schedule, UnknownButton }
import ./recording
import ./report { LostLog }
import ./rom { Crossing, Rom }
import ./saving { ClipRequest, EmptyClip }
import ./supervisor { Thresholds }
import ./supply { Supply }
import ./toy { Toy }
import ./tune { Tune }
import ./units {
  Length, MilliampHours, Percent, ThresholdVolts, Volts, microamp_hours_in, microvolts_in,
  millionths_in, steps_in,
}

// The ending and the account in the log are those of the toy that the options describe, which still
// has the tune and the starting charge that it was made with.
claim before report.EventLog.finish(_, steps, ending, supply) {
  any Options.playback(_, _) returned made {
    made.ends_with(steps, ending, supply)
      and supply.initial == made.toy.supply.initial
      and identical(made.start.after(steps).toy.rom, made.toy.rom)
  }
}

// The sound is never saved over the tune.
claim before saving.save(_, _, wav_file) {
  any io.read_text(tune_file, _) returned _ { io.is_same_file(tune_file, wav_file) returned false }
}

claim never uses files except [files.read, saving.save]

// Plays a tune on a toy whose battery is dying, and prints a log of its resets.
data Options {
  tune: cli.File,  // the tune program
  out: cli.File?,  // save the sound in this WAV file
  capacity: MilliampHours = 0.7,  // the battery's size; a real button cell's is 150
  charge: Percent = 100,  // how full the battery is
  resistance: battery.Ohms = 8,  // its resistance when full, which grows as it empties
  capacitor: supply.Microfarads = 2200,  // the storage capacitor; larger stutters more slowly
  precharge: Volts = 0,  // the capacitor's voltage at time 0, charged from the battery
  reset_below: ThresholdVolts = 1.6,  // the lower threshold
  restart_at: ThresholdVolts = 2.4,  // the higher threshold
  presses: List<Press>,  // press a button, as in fire@2.5, or fire@2.5+4 for every 4 s
  crossings: List<Crossing>,  // swap two address wires, as in 0:3
  length: Length?,  // stop after this long, even if the toy is still going (0 to 1000000000)
  from: Place?,  // save a clip that begins here, as in 2.5, start:3 or reset:1-10
  to: Place?,  // save a clip that stops here, as in reset:last+0.25 or end
  markers: Bool,  // save a clip with its starts, resets and presses marked
}
  where reset_below < restart_at, "--reset-below has to be less than --restart-at",
    out is not none or (from is none and to is none and not markers),
    "--from, --to and --markers need -o",
    microvolts_in(precharge) * capacitor <= battery_of(capacity, charge, resistance).charge(),
    "--precharge needs more charge than the battery holds, with this --capacitor"

Options is cli.Cli {
  tune as "TUNE",
  out as "-o --out FILE",
  capacity as "--capacity MAH",
  charge as "--charge PERCENT",
  resistance as "--resistance OHMS",
  capacitor as "--capacitor MICROFARADS",
  precharge as "--precharge VOLTS",
  reset_below as "--reset-below VOLTS",
  restart_at as "--restart-at VOLTS",
  presses as "--press BUTTON@TIME",
  crossings as "--cross WIRE:WIRE",
  length as "--length SECONDS",
  from as "--from PLACE",
  to as "--to PLACE"
}

fn battery_of(capacity: MilliampHours, charge: Percent, resistance: battery.Ohms) -> Battery {
  Battery(Condition {
    capacity: microamp_hours_in(capacity),
    fill: millionths_in(charge),
    fresh_resistance: resistance,
  })
}

fn Options.playback(self, take tune: Tune) -> Playback {
  claim succeeds == @presses.all(press => tune.buttons.has(press.button))

  // This has its own conversions, so that it can catch a slip in those of src/units.stet.
  claim if succeeds {
    toy = result.toy
    result.steps == 0
      and identical(toy.rom.tune, tune)
      and toy.rom.crossings == @crossings
      and toy.thresholds.low == @reset_below.units * 1000
      and toy.thresholds.high == @restart_at.units * 1000
      and toy.supply.microfarads == @capacitor
      // A thousandth of a percent of a microamp-hour is 36,000 picocoulombs.
      and toy.supply.initial == @capacity.units * @charge.units * 36_000
      and toy.supply.capacitor == @capacitor * @precharge.units * 1000
      and toy.supply.battery.charge() == toy.supply.initial - toy.supply.capacitor
      and toy.supply.battery.is_rested()
      and toy.supply.battery.capacity == @capacity.units
      and toy.supply.battery.fresh_resistance == @resistance
  }

  claim if succeeds { result.schedule.has_only(@presses, tune) }

  // Only a WAV file's size can cut the time short, and not even that for a clip.
  spec asked = @length.map(length => steps_in(length.seconds)) else Size.largest()
  claim if succeeds {
    is_whole_sound = @out is not none and @from is none and @to is none and not @markers
    result.max_steps == if is_whole_sound { min(asked, recording.max_steps) } else { asked }
  }

  thresholds = Thresholds { low: microvolts_in(@reset_below), high: microvolts_in(@restart_at) }
  schedule = Schedule(@presses, tune)
  cell = battery_of(@capacity, @charge, @resistance)
  power = Supply(cell, @capacitor, microvolts_in(@precharge))
  toy = Toy(Rom(tune, @crossings), thresholds, power)
  Playback(toy, schedule, @max_steps())
}

fn Options.max_steps(self) -> Size {
  wanted = @length.map(length => steps_in(length.seconds)) else Size.largest()
  if @out is none or @wants_clip() { wanted } else { min(wanted, recording.max_steps) }
}

fn Options.wants_clip(self) -> Bool { @from is not none or @to is not none or @markers }

fn main() -> u8 { interrupts.run(run_command_line) }

fn run_command_line() -> u8 {
  options = cli.read<Options>("droop") catch e { return cli.report(e) }
  run(options.tune.path(), options.out?.path(), options) catch e {
    return match e {
      assembler.Mistake(mistake) => complain(1, "{options.tune.text()}, {mistake}")
      UnknownButton(button) => complain(2, "the tune has no button called '{button.name}'")
      NeverHappens(place) => complain(2, "{place.name} never happens")
      EmptyClip(_) => complain(2, "the clip is empty, since --to isn't after --from")
      Failure(:bad_input(message)) => complain(2, message)
      Failure(:lost_sound(cause)) => complain(3, "the sound wasn't saved: {cause}")
      LostLog(lost) => complain(3, "the log is incomplete: {lost.cause}")
      Interrupted(_) => complain(3, "interrupted")
    }
  }

  0
}

type Failure = bad_input(Text) | lost_sound(io.Error)

fn run(tune_file: Path, out: Path?, options: Options) {
  claim before saving.save_clip(_, request, _) {
    request.from == options.from
      and request.to == options.to
      and request.is_marked == options.markers
  }

  source = io.read_text(tune_file) catch e { fail Failure.bad_input("{e}") }
  playback = options.playback(assembler.assemble(source))
  wav_file = out else return report.print_log(playback)
  is_the_tune = io.is_same_file(tune_file, wav_file) catch e {
    report.print_log(playback)
    fail Failure.lost_sound(e)
  }

  if is_the_tune { fail Failure.bad_input("--out would overwrite the tune") }

  is_full = {
    if options.wants_clip() {
      request = ClipRequest { from: options.from, to: options.to, is_marked: options.markers }
      saving.save_clip(playback, request, wav_file)
    } else {
      saving.save_whole(playback, wav_file)
    }
  } catch io.Error(e) {
    fail Failure.lost_sound(e)
  }

  if is_full { Log.line("droop: the sound stops where a WAV file is full") }
}

fn complain(exit_code: u8, message: Str) -> u8 {
  io.report(exit_code, "droop: {system.unquoted_line(message)}")
}
