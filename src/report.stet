// The log of starts, resets and presses, and the account of where the charge went.
import io
import ./clips { Clip }
import ./interrupts { Interrupted }
import ./places { Finder, Place }
import ./playback { Ending, Event, Playback }
import ./rom { Rom }
import ./supply { Part, Supply }
import ./units { Microvolts, step_micros, steps_per_second }

// The log is printed in pieces, since a write for each line would be slow. A piece ends once it has
// this much text, or has taken `steps_per_piece`.
const bytes_per_piece = 1 << 14

// A log that's printed by itself is played this many steps at a time, and can stop between them if
// its reader has left. Any number would give the same log, so it needn't match a recording's
// `steps_per_section`.
const steps_per_round = 1 << 18

pub data LostLog { cause: io.Error }

// Prints just the log, for as long as anyone reads it.
pub fn print_log(playback: Playback) {
  proved require playback.steps == 0

  var reporter = Reporter(playback)
  while not reporter.is_finished and not reporter.log.is_closed { reporter.run(steps_per_round) }
}

// Plays a playback, and prints its log as it goes. It also finds the two places of a clip, which
// are the run's own beginning and end unless it's given others.
pub type Reporter {
  pub readonly playback: Playback,
  pub readonly from: Finder,
  pub readonly to: Finder,
  log: EventLog = EventLog {},
  pub readonly is_finished: Bool = false,
}
  // The log has been given every event, once and in order.
  claim @log.events == @playback.events()
  claim @from.events == @playback.events() and @to.events == @playback.events()
  // It holds no line back between calls, so nothing that its caller waits for can delay one.
  claim @log.text.is_empty()
  claim every method {
    identical(@playback.start, old @playback.start)
      and @playback.max_steps == old @playback.max_steps
      and @from.place == old @from.place
      and @to.place == old @to.place
  }

pub fn Reporter.new(take playback: Playback, from: Place? = none, to: Place? = none) -> Reporter {
  proved require playback.steps == 0

  Reporter {
    playback,
    from: Finder(from else places.beginning()),
    to: Finder(to else places.end()),
  }
}

// Plays whatever is left, even if the log's reader has gone.
pub fn Reporter.run_to_end(edit self) {
  claim if succeeds { @is_finished }
  claim if succeeds and not old @is_finished {
    any EventLog.finish(_, length, _, _) returned _ { length == @playback.steps }
  }

  while not @is_finished { @run(steps_per_round) }
}

// Plays up to this many more steps, and finishes the log if that's the end.
pub fn Reporter.run(edit self, steps: Size) {
  require not @is_finished

  claim before EventLog.finish(log, length, ending, supply) {
    (old @playback).ends_with(length, ending, supply)
      and log.events == (old @playback).start.after(length).events
  }

  claim if succeeds and @is_finished {
    any EventLog.finish(_, length, _, _) returned _ { length == @playback.steps }
  }

  // It stops just where a section of this length does, so sections leave no gap in the sound.
  claim @playback.steps <= old @playback.steps + steps
  claim if succeeds and not @is_finished { @playback.steps == old @playback.steps + steps }
  claim if succeeds { @is_finished == (@playback.ending() is not none) }

  end = @playback.steps + steps
  while @playback.steps < end and @playback.ending() is none {
    interrupts.check()
    @run_piece(min(end, @playback.steps + steps_per_piece(@playback.toy.rom)))
  }

  ending = @playback.ending() else return
  @log.finish(@playback.steps, ending, @playback.toy.supply)
  @is_finished = true
}

// Plays as far as the step `end` at most, and prints the lines for that.
fn Reporter.run_piece(edit self, end: Int) {
  claim @playback.steps <= max(old @playback.steps, end)

  while @playback.steps < end and @playback.ending() is none and @log.text.size < bytes_per_piece {
    events = @playback.watch(end - @playback.steps)
    @log.add_all(events)
    @from.add_all(events)
    @to.add_all(events)
  }

  @log.print()
}

// At most about a fiftieth of a second's work. Every step may fetch an instruction, and going
// through eight crossings takes about as long as the rest of such a step.
fn steps_per_piece(rom: Rom) -> Size { (1 << 22).ceil_div(8 + rom.crossings.size) }

pub fn Reporter.describe_clip(edit self, clip: Clip) {
  require @is_finished

  @log.describe_clip(clip)
}

// `text` has the lines that haven't been printed yet.
type EventLog {
  text: List<u8> = [],
  resets: Int = 0,
  started_at: Int = 0,
  is_closed: Bool = false,
  events: ProofOnly<List<Event>> = proof_only([]),
}
  claim @resets == playback.resets_in(@events)

fn EventLog.add_all(edit self, events: [Event]) {
  claim @events == old @events + events

  for event in events { @add(event) }
}

fn EventLog.add(edit self, event: Event) {
  claim @events == old @events + [event]

  @events = proof_only(@events + [event])
  begin_line(edit @text, event.step)
  match event.kind {
    :start(voltage) => {
      @started_at = event.step
      @text.extend("start  ")
      add_volts(edit @text, voltage)
    }
    :reset(voltage) => {
      @resets += 1
      @text.extend("reset  ")
      add_volts(edit @text, voltage)
      @text.extend("  after ")
      add_seconds(edit @text, event.step - @started_at)
    }
    :press(button, is_on) => {
      @text.extend("press  ")
      @text.extend(button)
      if not is_on { @text.extend(", while the toy is off") }
    }
  }

  @text.push('\n')
}

fn EventLog.finish(edit self, steps: Size, ending: Ending, supply: Supply) {
  begin_line(edit @text, steps)
  @text.extend("end    {describe(ending)}, after {count_of_resets(@resets)}\n")
  @text.extend(account(supply))
  @print()
}

fn EventLog.describe_clip(edit self, clip: Clip) {
  @text.extend("\nClip from ")
  add_seconds(edit @text, clip.from())
  @text.extend(" to ")
  add_seconds(edit @text, clip.to)
  @text.extend(", with {count_of_resets(clip.contents.resets)}\n")
  @print()
}

// A reader who leaves early isn't a failure, since someone who pipes the log to `head` still wants
// the sound.
fn EventLog.print(edit self) {
  if not @is_closed and not @text.is_empty() {
    io.write_stdout(@text) catch e {
      @text.clear()
      if e.reason is :canceled { fail Interrupted {} }
      if e.reason is not :closed { fail LostLog { cause: e } }
      @is_closed = true
    }
  }

  @text.clear()
}

// The time lines up for the first 100,000 seconds.
inline fn begin_line(edit text: List<u8>, step: Size) {
  for seconds in [10, 100, 1000, 10_000] {
    if step < seconds * steps_per_second { text.push(' ') }
  }

  add_seconds(edit text, step)
  text.extend("  ")
}

table describe(ending: Ending) -> Str {
  :dead        => "the battery is dead"
  :asleep      => "the toy is asleep"
  :out_of_time => "time is up"
}

fn count_of_resets(count: Int) -> Text { count.with_noun("reset", "resets") }

fn account(supply: Supply) -> Text {
  var text = "\nCharge, in picocoulombs\n"
  for part in Part.all {
    text.add(account_line("drawn by {part.name}", supply.drawn_by(part)))
  }

  text.add(account_line("left in capacitor", supply.capacitor))
  text.add(account_line("left in battery", supply.battery.charge()))
  text.add(account_line("at the start", supply.initial))
  text
}

fn account_line(name: Str, charge: Int) -> Text {
  "  {name.pad_end(18)}{charge.with_commas().pad_start(23)}\n"
}

inline fn add_seconds(edit text: List<u8>, steps: Size) {
  text.extend_number(steps / steps_per_second, 10)
  rest = u32(steps % steps_per_second * step_micros / 100)
  text.extend(['.', digit(rest, 1000), digit(rest, 100), digit(rest, 10), digit(rest, 1), ' ', 's'])
}

// This rounds down, so a reset never seems to have happened at the threshold itself.
inline fn add_volts(edit text: List<u8>, voltage: Microvolts) {
  millivolts = u32(voltage) / 1000
  text.extend([
    digit(millivolts, 1000),
    '.',
    digit(millivolts, 100),
    digit(millivolts, 10),
    digit(millivolts, 1),
    ' ',
    'V',
  ])
}

inline fn digit(number: u32, place: u32) -> u8 { '0' + u8(number / place % 10) }
