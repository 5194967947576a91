// The log of starts, resets and presses, and the account of where the charge went.
import io
import ./playback { Batch, Ending, Event, Playback }
import ./supply { Part, Supply }
import ./units { Microvolts, step_micros }

const bytes_per_piece = 1 << 14
const steps_per_batch = 1024

pub data LostLog { cause: io.Error }

// `text` has the lines that haven't been printed yet. The log is closed once it's all printed, or
// its reader has left.
pub type EventLog { text: Text = "", resets: Int = 0, started_at: Int = 0, is_closed: Bool = false }

pub fn EventLog.new() -> EventLog { EventLog {} }

pub fn EventLog.add(edit self, events: [Event]) {
  for event in events {
    description = match event.kind {
      :start(voltage) => {
        @started_at = event.step
        "start  {volts(voltage)}"
      }
      :reset(voltage) => {
        @resets += 1
        "reset  {volts(voltage)}  after {seconds(event.step - @started_at)}"
      }
      :press(button, is_on) if is_on => "press  {button}"
      :press(button, _) => "press  {button}, while the toy is off"
    }

    @text.add(log_line(event.step, description))
  }
}

pub fn EventLog.print_if_long(edit self) {
  if @text.size >= bytes_per_piece { @print() }
}

// Plays whatever is left, for as long as anyone is reading, and prints how it ended.
pub fn EventLog.finish(edit self, edit playback: Playback) {
  var batch = Batch(steps_per_batch)
  while not @is_closed {
    if playback.ending() is some(ending) {
      summary = "end    {describe(ending)}, after {@resets.with_noun("reset", "resets")}"
      @text.add(log_line(playback.steps, summary) + account(playback.toy.supply))
      @print()
      @is_closed = true
    } else {
      playback.play(edit batch)
      @add(batch.events)
      @print_if_long()
    }
  }
}

// A reader who leaves early isn't a failure, since someone who pipes the log to `head` still wants
// the sound.
fn EventLog.print(edit self) {
  if not @is_closed {
    io.write_stdout(@text) catch e {
      if e.reason is not :closed { fail LostLog { cause: e } }
      @is_closed = true
    }
  }

  @text.clear()
}

fn log_line(step: Int, text: Str) -> Text { "{seconds(step).pad_start(12)}  {text}\n" }

table describe(ending: Ending) -> Str {
  :dead        => "the battery is dead"
  :asleep      => "the toy is asleep"
  :out_of_time => "time is up"
}

fn account(supply: Supply) -> Text {
  var text = "\nCharge, in picocoulombs\n"
  for part in Part.all {
    text.add(account_line("drawn by {part.name}", supply.drawn_by(part)))
  }

  text.add(account_line("left in capacitor", supply.capacitor))
  text.add(account_line("left in battery", supply.battery.charge()))
  text.add(account_line("at the start", supply.initial))
  text
}

fn account_line(name: Str, charge: Int) -> Text {
  "  {name.pad_end(18)}{charge.with_commas().pad_start(23)}\n"
}

fn seconds(steps: Int) -> Text {
  micros = steps * step_micros
  "{micros / 1_000_000}.{(micros % 1_000_000 / 100).zero_pad(4)} s"
}

// This rounds down, so a reset never seems to have happened at the threshold itself.
fn volts(voltage: Microvolts) -> Text {
  "{voltage / 1_000_000}.{(voltage % 1_000_000 / 1000).zero_pad(3)} V"
}
