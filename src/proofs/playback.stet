// Why a playback can skip ahead, and still follow its model.
part of playback

// Whether no press falls due in these steps after the first's, and only the last has anything
// happen.
spec fn is_quiet(start: Model, first: Size, count: Int) -> Bool {
  pressed = start.after(first).pressed(first)
  1 <= count <= Size.largest() - first
    and pressed.toy.is_uneventful_for(count - 1)
    and every due in pressed.schedule.pending() { due.step >= first + count }
}

proof fn skip_to(start: Model, first: Size, count: Int) {
  spec pressed = start.after(first).pressed(first)
  spec end = start.after(first + count)

  require is_quiet(start, first, count)
  decreases count

  claim identical(end.toy, pressed.toy.after(count)) and identical(end.schedule, pressed.schedule)
  claim end.events == pressed.events + switches(pressed.toy.is_on, end.toy, first + count - 1)

  if count > 1 {
    skip_to(start, first, count - 1)
    before = start.after(first + count - 1)
    prove identical(before.pressed(first + count - 1), before)
  }
}

proof fn skip_over(start: Model, first: Size, count: Int) {
  spec pressed = start.after(first).pressed(first)

  require is_quiet(start, first, count)

  claim if not pressed.is_over() {
    every step in first + 1..first + count { not start.after(step).is_over() }
  }

  if not pressed.is_over() {
    prove every step in first + 1..first + count { not start.after(step).is_over() } by {
      skip_to(start, first, step - first)
      prove pressed.toy.after(step - first).looks_like(pressed.toy)
    }
  }
}

proof fn step_only_recharges(toy: Toy) {
  claim toy.stepped().voltage == toy.supply.recharged().voltage()
  claim toy.stepped().supply.voltage() <= toy.stepped().voltage

  unfold toy.stepped()
}

proof fn pressing_switches_nothing(model: Model, step: Size) {
  spec events = model.pressed(step).events

  require every event in model.events { event.obeys(model.toy.thresholds) }
  decreases model.schedule.backlog(step)

  claim every event in events { event.obeys(model.toy.thresholds) }
  claim starts_in(events) == starts_in(model.events)
    and resets_in(events) == resets_in(model.events)
}

proof fn presses_keep_their_time(model: Model, step: Size) {
  spec events = model.pressed(step).events

  decreases model.schedule.backlog(step)

  claim model.events.is_prefix_of(events)
  claim every at in model.events.size..events.size { events[at].step == step }
}

// Whether these begin with the sounds of its steps from `first` on, as far as there's room.
spec fn Playback.was_heard_in(self, sounds: [Sound], first: Int) -> Bool {
  every at in 0..min(@steps - first, sounds.size) { sounds[at] == @start.sound_of(first + at) }
}

proof fn skipped_sounds(start: Model, first: Size, count: Int) {
  spec toy = start.after(first).pressed(first).toy

  require is_quiet(start, first, count)

  claim every at in 0..count { start.sound_of(first + at) == toy.after(at).next_sound() } by {
    unfold start.sound_of(first + at)
    if at > 0 {
      skip_to(start, first, at)
      prove identical(start.after(first + at).pressed(first + at), start.after(first + at))
    }
  }
}
