// A part of a run that's to be saved by itself.
import ./interrupts
import ./mixer { bytes_per_step }
import ./playback { Event, Playback }
import ./units { samples_per_step }
import ./wav

// A replay looks for a signal at least this often.
const steps_per_batch = 1 << 16

// Its playback stands at its first step, and runs out of time at its end.
pub type Clip {
  pub readonly playback: Playback,
  pub readonly resets: Int,
  pub readonly is_cut_off: Bool,
}

// Plays a run again to find the clip between two of its steps, or as much as fits in `room` bytes.
pub fn Clip.new(take playback: Playback, from: Size, to: Size, room: Size = wav.room) -> Clip {
  require playback.steps == 0, from < to

  skip_to(edit playback, from)

  end = min(to, from + room / bytes_per_step)
  var scout = copy playback, resets = 0
  while scout.steps < end {
    resets += next_events(edit scout, end).count(event => event.kind is :reset(_))
  }

  Clip { playback: playback.section(end - from), resets, is_cut_off: end < to }
}

pub fn Clip.from(self) -> Size { @playback.steps }

pub fn Clip.to(self) -> Size { @playback.max_steps }

pub fn Clip.header(self) -> List<u8> { wav.header((@to() - @from()) * samples_per_step) }

// Plays on to a step that the run reaches.
pub fn skip_to(edit playback: Playback, step: Size) {
  while playback.steps < step { _ = next_events(edit playback, step) }
}

// Plays some of the way there.
fn next_events(edit playback: Playback, until: Size) -> List<Event> {
  require playback.steps < until, playback.ending() is none

  interrupts.check()
  playback.watch(min(until - playback.steps, steps_per_batch))
}
