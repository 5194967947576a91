// Why a clip's contents are those of its own steps, wherever it's cut off.
part of clips

spec fn events_before(step: Int, events: [Event]) -> [Event] {
  events.filter(event => event.step < step)
}

proof fn same_events_before(step: Int, later: Int, events: [Event]) {
  claim if step <= later and every event in events { event.step < step or event.step >= later } {
    events_before(step, events) == events_before(later, events)
  }
}

proof fn split_at(step: Int, events: [Event], count: Int) {
  require 0 <= count <= events.size
  require every at, event in events { (event.step < step) == (at < count) }
  decreases events.size

  claim events_before(step, events) == events[..count]

  if events.size > 0 {
    split_at(step, events[..events.size - 1], min(count, events.size - 1))
  }
}

proof fn first_events(start: Model, from: Size, end: Size, played: Size) {
  spec first = start.after(from).events.size
  spec (kept, all) = (start.after(end).events, start.after(played).events)

  require start.events.is_empty(), from <= end <= played

  claim first <= kept.size <= all.size and events_before(end, all[first..]) == kept[first..]

  events_keep_their_times(start, from, end)
  events_keep_their_times(start, end, played)
  split_at(end, all[first..], kept.size - first)
}
