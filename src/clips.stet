// A part of a run that's to be saved by itself. Its markers may number millions, so they're played
// again when they're needed, and never kept.
import ./mixer { bytes_per_step }
import ./playback { Playback }
import ./replays { Marker, Replay }
import ./units { samples_per_step }
import ./wav

// Its replay stands at its first step. It stops just before the step `to`.
pub type Clip {
  pub readonly replay: Replay,
  pub readonly to: Size,
  pub readonly contents: Contents,
  pub readonly is_cut_off: Bool,
}

// A clip that isn't marked has no markers, but its resets are still counted.
pub data Contents { resets: Int = 0, markers: wav.Markers = wav.Markers {} }

fn Contents.add(edit self, marker: Marker, is_marked: Bool) {
  if marker.label is :reset(_) { @resets += 1 }
  if is_marked { @markers.add(marker.label.name()) }
}

// Finds the clip between two steps that a run reaches, or as much of it as fits in `room` bytes.
pub fn Clip.new(
  take playback: Playback,
  from: Size,
  to: Size,
  is_marked: Bool,
  room: Size = wav.room,
) -> Clip {
  proved require playback.steps == 0

  var replay = Replay(playback)
  replay.skip_to(from)

  // Each marker leaves less room for sound. If there's none for its own step, the clip ends there,
  // and so loses that step's other markers too.
  var scout = copy replay, end = min(to, from + room / bytes_per_step)
  var latest_step = from, before_latest = Contents {}, with_latest = Contents {}
  while scout.playback.steps < end {
    for marker in scout.play_toward(end) {
      if marker.step >= end { break }
      if marker.step > latest_step { (latest_step, before_latest) = (marker.step, with_latest) }

      with_latest.add(marker, is_marked)
      full_at = from + (room - with_latest.markers.size()) / bytes_per_step
      end = min(end, max(full_at, marker.step))
    }
  }

  contents = if latest_step < end { with_latest } else { before_latest }
  Clip { replay, to: end, contents, is_cut_off: end < to }
}

pub fn Clip.from(self) -> Size { @replay.playback.steps }

pub fn Clip.header(self) -> List<u8> {
  wav.header((@to - @from()) * samples_per_step, @contents.markers)
}

// Passes on its two chunks of markers, side by side and a piece at a time.
pub fn Clip.write_markers<E>(self, add_cues: fn([u8]) fails E, add_labels: fn([u8]) fails E) {
  if @contents.markers.count == 0 { return }

  var cues = @contents.markers.open_cues(), labels = @contents.markers.open_labels()
  var replay = copy @replay, id: u32 = 0
  while id < @contents.markers.count {
    for marker in replay.play_toward(@to) {
      id += 1
      wav.add_cue(edit cues, id, (marker.step - @from()) * samples_per_step)
      wav.add_label(edit labels, id, marker.label.name())
    }

    add_cues(cues)
    add_labels(labels)
    cues.clear()
    labels.clear()
  }
}
