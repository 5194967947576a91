// The log of starts, resets and presses, and the account of where the charge went.
import ./playback { Ending, Event, Outcome }
import ./supply { Part, Supply }
import ./toy { Toy }
import ./units { Microvolts, step_micros }

const bytes_per_piece = 1 << 14

// Writes the log in pieces as the toy runs, and returns how it ended.
pub fn write<E>(playback: playback.Playback, print: fn(Str) fails E) -> Outcome {
  var log = EventLog {}
  outcome = playback.run(
    on_event: (event, step, toy) => {
      log.add(event, step, toy)
      if log.text.size >= bytes_per_piece { print(replace(edit log.text, "")) }
    },
    on_step: _ => {},
  )

  ending = "end    {describe(outcome.ending)}, after {log.resets.with_noun("reset", "resets")}"
  print(log.text + log_line(outcome.steps, ending) + account(outcome.toy.supply))
  outcome
}

// `text` has the lines that haven't been printed yet.
type EventLog { text: Text = "", resets: Int = 0, started_at: Int = 0 }

fn EventLog.add(edit self, event: Event, step: Int, toy: Toy) {
  description = match event {
    :start => {
      @started_at = step
      "start  {volts(toy.voltage)}"
    }
    :reset => {
      @resets += 1
      "reset  {volts(toy.voltage)}  after {seconds(step - @started_at)}"
    }
    :press(button) if toy.is_on => "press  {button}"
    :press(button) => "press  {button}, while the toy is off"
  }

  @text.add(log_line(step, description))
}

fn log_line(step: Int, text: Str) -> Text { "{seconds(step).pad_start(12)}  {text}\n" }

table describe(ending: Ending) -> Str {
  :dead        => "the battery is dead"
  :asleep      => "the toy is asleep"
  :out_of_time => "time is up"
}

fn account(supply: Supply) -> Text {
  var text = "\nCharge, in picocoulombs\n"
  for part in Part.all {
    text.add(account_line("drawn by {part.name}", supply.drawn_by(part)))
  }

  text.add(account_line("left in capacitor", supply.capacitor))
  text.add(account_line("left in battery", supply.battery.charge()))
  text.add(account_line("at the start", supply.initial))
  text
}

fn account_line(name: Str, charge: Int) -> Text {
  "  {name.pad_end(18)}{charge.with_commas().pad_start(23)}\n"
}

fn seconds(steps: Int) -> Text {
  micros = steps * step_micros
  "{micros / 1_000_000}.{(micros % 1_000_000 / 100).zero_pad(4)} s"
}

// This rounds down, so a reset never seems to have happened at the threshold itself.
fn volts(voltage: Microvolts) -> Text {
  "{voltage / 1_000_000}.{(voltage % 1_000_000 / 1000).zero_pad(3)} V"
}
