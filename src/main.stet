import cli
import io
import system
import ./assembler
import ./battery { Battery, Condition }
import ./playback { Playback }
import ./report
import ./supervisor { Thresholds }
import ./supply { Supply }
import ./toy { Toy }
import ./tune { Tune }
import ./units { steps_per_second }

// Plays a tune on a toy whose battery is dying, and prints a log of its resets.
data Options {
  tune: cli.File,                        // the tune program
  capacity: MilliampHours = 0.5,         // the battery's size; a real button cell's is 150
  charge: Percent = 100,                 // how full the battery is
  resistance: battery.Ohms = 8,          // its resistance when full, which grows as it empties
  capacitor: supply.Microfarads = 2200,  // the storage capacitor; larger stutters more slowly
  reset_below: Volts = 1.6,              // the lower threshold
  restart_at: Volts = 2.4,               // the higher threshold
  length: Seconds?,                      // stop after this long, even if the toy is still going
} where reset_below < restart_at, "--reset-below has to be less than --restart-at"

Options is cli.Cli {
  tune as "TUNE",
  capacity as "--capacity MAH",
  charge as "--charge PERCENT",
  resistance as "--resistance OHMS",
  capacitor as "--capacitor MICROFARADS",
  reset_below as "--reset-below VOLTS",
  restart_at as "--restart-at VOLTS",
  length as "--length SECONDS"
}

type Thousandths = Decimal(3)
type MilliampHours = Thousandths where 0.001 <= it <= 3000
type Percent = Thousandths where 0 <= it <= 100
type Volts = Thousandths where 0.001 <= it <= 4.5
type Seconds = Thousandths where 0 <= it <= 1_000_000_000

fn Options.playback(self, take tune: Tune) -> Playback {
  condition = Condition {
    capacity: @capacity.units,
    fill: @charge.units * 10,
    fresh_resistance: @resistance,
  }

  thresholds = Thresholds { low: @reset_below.units * 1000, high: @restart_at.units * 1000 }
  Playback {
    toy: Toy(tune, thresholds, Supply(Battery(condition), @capacitor)),
    max_steps: @length.map(length => length.units * steps_per_second / 1000) else Int.max_value(),
  }
}

fn complain(exit_code: u8, message: Str) -> u8 {
  io.report(exit_code, "droop: {system.unquoted_line(message)}")
}

fn main() -> u8 {
  options = cli.read<Options>("droop") catch e { return cli.report(e) }
  source = io.read_text(options.tune.path()) catch e { return complain(2, "{e}") }
  tune = assembler.assemble(source) catch e { return complain(1, "{options.tune.text()}, {e}") }

  playback = options.playback(tune)
  io.with_stdout(print => { _ = report.write(playback, text => print(text)) }) catch e {
    return complain(3, "the log is incomplete: {e}")
  }

  0
}
