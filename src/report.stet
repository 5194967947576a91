// The log of starts, resets and presses, and the account of where the charge went.
import ./playback { Ending, Event, Outcome }
import ./supply { Part, Supply }
import ./toy { Toy }
import ./units { Microvolts, step_micros }

// Writes the log as the toy runs, and returns how it ended.
pub fn write<E>(playback: playback.Playback, print: fn(Str) fails E) -> Outcome {
  var resets = 0, started_at = 0
  outcome = playback.run(
    on_event: (event, step, toy) => match event {
      :start => {
        started_at = step
        print(log_line(step, "start  {volts(toy.voltage)}"))
      }
      :reset => {
        resets += 1
        print(log_line(step, "reset  {volts(toy.voltage)}  after {seconds(step - started_at)}"))
      }
      :press(button) => {
        remark = if toy.is_on { "" } else { ", while the toy is off" }
        print(log_line(step, "press  {button}{remark}"))
      }
    },
    on_step: _ => {},
  )

  ending = "end    {describe(outcome.ending)}, after {resets.with_noun("reset", "resets")}"
  print(log_line(outcome.steps, ending))
  print(account(outcome.toy.supply))
  outcome
}

fn log_line(step: Int, text: Str) -> Text { "{seconds(step).pad_start(12)}  {text}\n" }

table describe(ending: Ending) -> Str {
  :dead        => "the battery is dead"
  :asleep      => "the toy is asleep"
  :out_of_time => "time is up"
}

fn account(supply: Supply) -> Text {
  var text = "\nCharge, in picocoulombs\n"
  for part in Part.all {
    text.add(account_line("drawn by {part.name}", supply.drawn_by(part)))
  }

  text.add(account_line("left in capacitor", supply.capacitor))
  text.add(account_line("left in battery", supply.battery.charge()))
  text.add(account_line("at the start", supply.initial))
  text
}

fn account_line(name: Str, charge: Int) -> Text {
  "  {name.pad_end(18)}{charge.with_commas().pad_start(23)}\n"
}

fn seconds(steps: Int) -> Text {
  micros = steps * step_micros
  "{micros / 1_000_000}.{(micros % 1_000_000 / 100).zero_pad(4)} s"
}

// This rounds down, so a reset never seems to have happened at the threshold itself.
fn volts(voltage: Microvolts) -> Text {
  "{voltage / 1_000_000}.{(voltage % 1_000_000 / 1000).zero_pad(3)} V"
}
