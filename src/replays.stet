// Plays a run again, without its log, for the markers that its starts, resets and presses get.
import ./interrupts
import ./playback { Event, Playback }

// A replay looks for a signal at least this often.
const steps_per_batch = 1 << 16

pub data Marker { step: Size, label: Label }

// Starts and resets are numbered through the whole run, from 1.
pub type Label = start(Int) | reset(Int) | press(button: Text)

pub fn Label.name(self) -> Text {
  match self {
    :start(number) => "start {number}"
    :reset(number) => "reset {number}"
    :press(button) => "press {button}"
  }
}

pub type Replay { pub readonly playback: Playback, starts: Int = 0, resets: Int = 0 }

pub fn Replay.new(take playback: Playback) -> Replay {
  proved require playback.steps == 0

  Replay { playback }
}

// Plays on to a step that the run reaches.
pub fn Replay.skip_to(edit self, step: Size) {
  while @playback.steps < step { _ = @play_toward(step) }
}

// Plays some of the way there, and returns the markers that it passed.
pub fn Replay.play_toward(edit self, step: Size) -> List<Marker> {
  require @playback.steps < step, @playback.ending() is none

  interrupts.check()
  var markers = List<Marker>()
  for event in take @playback.watch(min(step - @playback.steps, steps_per_batch)) {
    label: Label = match take event.kind {
      :start(_) => {
        @starts += 1
        :start(@starts)
      }
      :reset(_) => {
        @resets += 1
        :reset(@resets)
      }
      :press(button, _) => :press(button)
    }

    markers.push(Marker { step: event.step, label })
  }

  markers
}
