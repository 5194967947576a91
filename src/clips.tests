import sim
import ./example_toys { any_twins, schedule_of }
import ./wav_reader { markers_in }

// A drawn toy with some presses, which often share a step.
fn any_playback() -> Playback {
  (toy, _) = any_twins()
  texts = ["a@0.{Sim.below(100)}", "b@0+0.00{1 + Sim.below(9)}", "a@0+0.01"]
  Playback(toy, schedule_of(texts[..Sim.below(4)], toy.rom.tune), 1 + Sim.below(600))
}

// The step and the name of each of a run's events, and its length.
fn named_events(take playback: Playback) -> (List<(Int, Text)>, Int) {
  var named = List<(Int, Text)>()
  while playback.ending() is none {
    for event in playback.watch(1) {
      name = match event.kind {
        :start(_) => "start {1 + named.count(((_, other)) => other.starts_with("start"))}"
        :reset(_) => "reset {1 + named.count(((_, other)) => other.starts_with("reset"))}"
        :press(button, _) => "press {button}"
      }

      named.push((event.step, name))
    }
  }

  (named, playback.steps)
}

// How many bytes follow a WAV file's header.
fn plain_size(steps: Int, markers: [(Int, Text)]) -> Int {
  if markers.is_empty() { return 48 * steps }
  48 * steps + 24 + markers.sum(((_, name)) => 24 + 12 + (name.size + 2) / 2 * 2)
}

test "any clip is the longest that fits, and marks just its own events" (is_marked: Bool) {
  playback = any_playback()
  (events, length) = named_events(playback)
  if length == 0 { return }

  from = Sim.below(length)
  to = length - Sim.below(length - from)
  room = sim.one_of([wav.room, Sim.below(300), Sim.below(100 * (to - from))])

  var end = to, inside = List<(Int, Text)>()
  loop {
    inside = events.filter(((step, _)) => from <= step < end)
    if plain_size(end - from, if is_marked { inside } else { [] }) <= room { break }
    end -= 1
  }

  clip = Clip(playback, from, to, is_marked, room)
  expect (clip.from(), clip.to, clip.is_cut_off) == (from, end, end < to)
  expect clip.contents.resets == inside.count(((_, name)) => name.starts_with("reset"))

  var cues = List<u8>(), names = List<u8>()
  clip.write_markers(bytes => cues.extend(bytes), bytes => names.extend(bytes))
  file = concat([clip.header(), List.filled(48 * (end - from), u8(0)), cues, names])
  marked = inside.filter(_ => is_marked).map(((step, name)) => (24 * (step - from), name))
  expect markers_in(file) == marked
}
