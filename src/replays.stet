// Plays a run again, without its log, for the markers that its starts, resets and presses get.
import ./interrupts
import ./playback { Event, Playback, resets_in, starts_in }

// A replay looks for a signal at least this often.
const steps_per_signal_check = 1 << 16

pub data Marker { step: Size, name: MarkerName }

// Starts and resets are numbered through the whole run, from 1.
pub type MarkerName = start(Int) | reset(Int) | press(button: Text)

pub fn MarkerName.text(self) -> Text {
  match self {
    :start(number) => "start {number}"
    :reset(number) => "reset {number}"
    :press(button) => "press {button}"
  }
}

// Whether it's the name for the event at this index in a run's list.
pub spec fn MarkerName.is_for(self, events: [Event], at: Int) -> Bool {
  0 <= at < events.size and match events[at].kind {
    :start(_) => self is :start(number) and number == starts_in(events[..at]) + 1
    :reset(_) => self is :reset(number) and number == resets_in(events[..at]) + 1
    :press(button, _) => self == :press(button)
  }
}

pub spec fn Marker.marks(self, events: [Event], at: Int) -> Bool {
  @name.is_for(events, at) and @step == events[at].step
}

pub type Replay { pub readonly playback: Playback, starts: Int = 0, resets: Int = 0 }
  claim @starts == starts_in(@playback.events()) and @resets == resets_in(@playback.events())
  claim every method {
    identical(@playback.start, old @playback.start)
      and @playback.max_steps == old @playback.max_steps
  }

pub fn Replay.new(take playback: Playback) -> Replay {
  proved require playback.steps == 0

  Replay { playback }
}

// Plays on to a step that the run reaches.
pub fn Replay.skip_to(edit self, step: Size) {
  claim if succeeds { @playback.steps == max(step, old @playback.steps) }

  while @playback.steps < step { _ = @play_toward(step) }
}

// Plays some of the way there, and returns the markers that it passed.
pub fn Replay.play_toward(edit self, step: Size) -> List<Marker> {
  require @playback.steps < step, @playback.ending() is none

  spec passed = (old @playback).events()
  claim old @playback.steps <= @playback.steps <= step
  claim if succeeds {
    @playback.events().size == passed.size + result.size
      and every at, marker in result { marker.marks(@playback.events(), passed.size + at) }
  }

  interrupts.check()
  var markers = List<Marker>()
  events = @playback.watch(min(step - @playback.steps, steps_per_signal_check))
  spec all = @playback.events()
  for event in take events {
    invariant @starts == starts_in(all[..passed.size + markers.size])
    invariant @resets == resets_in(all[..passed.size + markers.size])
    invariant every at, marker in markers { marker.marks(all, passed.size + at) }

    name: MarkerName = match take event.kind {
      :start(_) => {
        @starts += 1
        :start(@starts)
      }
      :reset(_) => {
        @resets += 1
        :reset(@resets)
      }
      :press(button, _) => :press(button)
    }

    markers.push(Marker { step: event.step, name })
  }

  markers
}
