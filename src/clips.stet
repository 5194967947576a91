// A part of a run that's to be saved by itself. Its markers may number millions, so they're played
// again when they're needed, and never kept.
part proofs/clips

import ./mixer { bytes_per_step }
import ./playback {
  Event, Model, Playback, events_are_in_order, events_keep_their_times, resets_in,
}
import ./replays { MarkerName, Marker, Replay }
import ./units { samples_per_step }
import ./wav

// Its replay stands at its first step. It stops just before the step `to`.
pub type Clip {
  pub readonly replay: Replay,
  pub readonly to: Size,
  pub readonly contents: Contents,
  pub readonly is_cut_off: Bool,
}
  claim @replay.playback.steps <= @to
  claim @contents.resets == resets_in(@events())
  claim @contents.markers.count == 0 or @contents.markers.count == @events().size

// By `events_keep_their_times`, these are just the run's events from its first step to before `to`.
spec fn Clip.events(self) -> [Event] {
  all = @replay.playback.start.after(@to).events
  all[min(@replay.playback.events().size, all.size)..]
}

// A clip that isn't marked has no markers, but its resets are still counted.
pub data Contents { resets: Int = 0, markers: wav.Markers = wav.Markers {} }

spec fn Contents.are_of(self, events: [Event], is_marked: Bool) -> Bool {
  @resets == resets_in(events) and @markers.count == if is_marked { events.size } else { 0 }
}

spec fn Contents.fit(self, steps: Int, room: Int) -> Bool {
  steps * bytes_per_step + @markers.size() <= room
}

fn Contents.add(edit self, marker: Marker, is_marked: Bool) {
  if marker.name is :reset(_) { @resets += 1 }
  if is_marked { @markers.add(marker.name.text()) }
}

// Finds the clip between two steps that a run reaches, or as much of it as fits in `room` bytes.
pub fn Clip.new(
  take playback: Playback,
  from: Size,
  to: Size,
  is_marked: Bool,
  room: Size = wav.room,
) -> Clip {
  proved require playback.steps == 0, from <= to

  spec start = (old playback).start
  claim if succeeds {
    identical(result.replay.playback.start, start) and result.from() == from
  }

  claim if succeeds { result.to <= to and result.is_cut_off == (result.to < to) }
  claim if succeeds { result.contents.are_of(result.events(), is_marked) }
  claim if succeeds { result.contents.fit(result.to - from, room) }

  // It's only cut off for want of room.
  claim if succeeds and not is_marked { result.to == min(to, from + room / bytes_per_step) }

  var replay = Replay(playback)
  replay.skip_to(from)

  var scout = copy replay
  var fitting = Fitting {
    from,
    room,
    is_marked,
    end: min(to, from + room / bytes_per_step),
    latest_step: from,
  }

  spec first = replay.playback.events().size
  while scout.playback.steps < fitting.end {
    spec passed = scout.playback.events().size

    invariant identical(scout.playback.start, start) and from <= scout.playback.steps <= to
    invariant first <= passed and fitting.events == scout.playback.events()[first..]
    invariant fitting.latest_step <= scout.playback.steps
    invariant is_marked or fitting.end == min(to, from + room / bytes_per_step)

    proof events_keep_their_times(start, scout.playback.steps, to)
    spec began = scout.playback.steps
    markers = scout.play_toward(fitting.end)
    spec all = scout.playback.events()
    proof events_keep_their_times(start, began, scout.playback.steps)
    proof events_are_in_order(start, scout.playback.steps)
    for index, marker in markers {
      invariant fitting.events == all[first..passed + index]
      invariant fitting.latest_step <= scout.playback.steps
      invariant is_marked or fitting.end == min(to, from + room / bytes_per_step)
      invariant every at in passed + index..all.size { fitting.latest_step <= all[at].step }

      fitting.add(marker, proof_only(all[passed + index]))
    }
  }

  proof first_events(start, from, fitting.end, scout.playback.steps)
  Clip { replay, to: fitting.end, contents: fitting.contents(), is_cut_off: fitting.end < to }
}

// Works out where a clip has to end, from its markers in order. Each leaves less room for sound. If
// there's none for a marker's own step, the clip ends there, and loses that step's other markers
// too.
type Fitting {
  from: Size,
  room: Size,
  is_marked: Bool,
  end: Size,
  latest_step: Size,
  before_latest: Contents = Contents {},
  with_latest: Contents = Contents {},
  events: ProofOnly<List<Event>> = proof_only([]),
}
  claim @from <= @latest_step <= @end
  claim every event in @events { event.step <= @latest_step or event.step >= @end }
  claim @before_latest.are_of(events_before(@latest_step, @events), @is_marked)
    and @before_latest.fit(@latest_step - @from, @room)
  claim if @latest_step < @end {
    @with_latest.are_of(events_before(@latest_step + 1, @events), @is_marked)
      and @with_latest.fit(@end - @from, @room)
  }

fn Fitting.add(edit self, marker: Marker, event: ProofOnly<Event>) {
  proved require @latest_step <= marker.step == event.step
  proved require (marker.name is :reset(_)) == (event.kind is :reset(_))

  claim @events == old @events + [event]
  claim @end <= old @end and (@is_marked or @end == old @end)

  proof same_events_before(@latest_step + 1, marker.step, @events)
  proof same_events_before(@latest_step + 1, marker.step + 1, @events)
  @events = proof_only(@events + [event])
  if marker.step >= @end { return }
  if marker.step > @latest_step { (@latest_step, @before_latest) = (marker.step, @with_latest) }

  @with_latest.add(marker, @is_marked)
  full_at = @from + (@room - @with_latest.markers.size()) / bytes_per_step
  @end = min(@end, max(full_at, marker.step))
}

fn Fitting.contents(self) -> Contents {
  claim result.are_of(events_before(@end, @events), @is_marked) and result.fit(@end - @from, @room)

  proof same_events_before(@latest_step + 1, @end, @events)
  if @latest_step < @end { @with_latest } else { @before_latest }
}

pub fn Clip.from(self) -> Size { @replay.playback.steps }

pub fn Clip.steps(self) -> Size { @to - @from() }

pub fn Clip.header(self) -> List<u8> { wav.header(@steps() * samples_per_step, @contents.markers) }

// Passes on its two chunks of markers, side by side and a piece at a time.
pub fn Clip.write_markers<E>(self, add_cues: fn([u8]) fails E, add_names: fn([u8]) fails E) {
  spec all = @replay.playback.start.after(@to).events
  spec first = @replay.playback.events().size

  // Each of its events gets one cue and one name, whose id is its position among them.
  claim if succeeds {
    wav.add_cue.calls.size == @contents.markers.count
      and wav.add_name.calls.size == @contents.markers.count
  }

  claim before wav.add_cue(_, id, sample) {
    id == wav.add_cue.calls.size + 1
      and id <= @events().size
      and sample == (@events()[id - 1].step - @from()) * samples_per_step
  }

  claim before wav.add_name(_, id, name) {
    id == wav.add_name.calls.size + 1
      and any MarkerName.text(marker_name) returned given {
        name == given and marker_name.is_for(all, first + id - 1)
      }
  }

  if @contents.markers.count == 0 { return }

  var cues = @contents.markers.open_cues(), names = @contents.markers.open_names()
  var replay = copy @replay, id: u32 = 0
  while id < @contents.markers.count {
    spec passed = replay.playback.events().size

    invariant @from() <= replay.playback.steps <= @to and passed == first + id
    invariant wav.add_cue.calls.size == id and wav.add_name.calls.size == id

    markers = replay.play_toward(@to)
    proof events_keep_their_times(@replay.playback.start, replay.playback.steps, @to)
    for marker in markers {
      invariant wav.add_cue.calls.size == id and wav.add_name.calls.size == id

      id += 1
      wav.add_cue(edit cues, id, (marker.step - @from()) * samples_per_step)
      wav.add_name(edit names, id, marker.name.text())
    }

    add_cues(cues)
    add_names(names)
    cues.clear()
    names.clear()
  }
}
