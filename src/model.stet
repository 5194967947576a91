// What a playback means, for its claims to refer to. This takes every step singly, and never runs.
part of playback

// A toy at some moment, with the presses that are to come and all the events so far.
pub spec data Model { toy: Toy, schedule: Schedule, events: List<Event> = [] }

// What this beginning has become after so many steps.
pub spec fn Model.after(self, steps: Size) -> Model {
  claim result.toy.has_wiring_of(@toy) and result.toy.supply.stored() <= @toy.supply.stored()

  if steps == 0 { return self }
  before = @after(steps - 1).pressed(steps - 1)
  toy = before.toy.stepped()
  Model { ..before, toy, events: before.events + switches(before.toy.is_on, toy, steps - 1) }
}

// The sound of a step, counting from 0.
pub spec fn Model.sound_of(self, step: Int) -> Sound {
  opaque

  @after(step.clamp(0, Size.largest())).pressed(step.clamp(0, Size.largest())).toy.next_sound()
}

// Makes each press that's due by this step.
pub spec fn Model.pressed(self, step: Size) -> Model {
  decreases @schedule.backlog(step)
  claim result.toy.is_same_but_for_button(@toy)
  claim identical(result, self) or result.toy.is_pressed()

  var schedule = @schedule, toy = @toy
  due = schedule.take_due(step) else return self
  toy.press(due.address)
  event = Event { step, kind: :press(due.press.button, @toy.is_on) }
  Model { toy, schedule, events: @events + [event] }.pressed(step)
}

// Every start and every reset gives one event, at its own step and voltage.
spec fn switches(was_on: Bool, toy: Toy, step: Size) -> [Event] {
  match (was_on, toy.is_on) {
    (false, true) => [Event { step, kind: :start(toy.voltage) }]
    (true, false) => [Event { step, kind: :reset(toy.voltage) }]
    else => []
  }
}

// Whether there's nothing more to hear.
pub spec fn Model.is_over(self) -> Bool {
  is_left_asleep = @toy.sequencer.is_asleep and @schedule.pending().is_empty()
  @toy.motor.speed() == 0 and (@toy.is_dead() or is_left_asleep)
}

// No rest and no press will ever start a toy that has been called dead.
pub proof fn dead_is_for_good(start: Model, died: Size, later: Size) {
  require start.after(died).toy.is_dead(), died <= later
  decreases later

  claim start.after(later).toy.is_dead() and not start.after(later).toy.is_on

  if later > died { dead_is_for_good(start, died, later - 1) }
}

// No step makes charge, a step at rest loses none, and any other costs some.
pub proof fn only_running_costs_charge(start: Model, steps: Size) {
  require steps > 0

  spec before = start.after(steps - 1).toy.supply.stored()
  spec toy = start.after(steps).toy
  claim if toy.is_on { toy.supply.stored() < before } else { toy.supply.stored() == before }
}

// A toy whose capacitor begins at the higher threshold, or above, starts at time 0. That's the last
// event of its step, so any press at 0 comes before it.
pub proof fn enough_precharge_starts_at_once(start: Model) {
  require not start.toy.is_on, start.toy.supply.voltage() >= start.toy.thresholds.high

  claim not start.is_over()
  claim start.after(1).events.last() is some(Event { step: 0, kind: :start(_) })

  only_the_battery_lifts_the_voltage(start, 1)
}

// The precharge is never given again. Every step, even a restart, has just the ordinary recharge,
// which can't lift the capacitor above the battery's own voltage.
pub proof fn only_the_battery_lifts_the_voltage(start: Model, steps: Size) {
  require steps > 0

  spec before = start.after(steps - 1).toy.supply
  spec toy = start.after(steps).toy
  claim toy.voltage == before.recharged().voltage()
  claim before.voltage() <= toy.voltage <= max(before.voltage(), before.battery.rested_voltage())
  claim toy.supply.voltage() <= toy.voltage

  step_only_recharges(start.after(steps - 1).pressed(steps - 1).toy)
  supply.recharge_stays_in_bounds(before)
}

// The events never show a start below the higher threshold or a reset at or above the lower one. At
// any time, they have as many resets as starts, or one fewer if the toy is on.
pub proof fn events_obey_the_thresholds(start: Model, steps: Size) {
  spec now = start.after(steps)

  require not start.toy.is_on, start.events.is_empty()
  decreases steps

  claim every event in now.events { event.obeys(start.toy.thresholds) }
  claim starts_in(now.events) == resets_in(now.events) + Int(now.toy.is_on)

  if steps > 0 {
    events_obey_the_thresholds(start, steps - 1)
    pressing_switches_nothing(start.after(steps - 1), steps - 1)
  }
}

// The events that a run gains between two steps are just those whose times are between them.
pub proof fn events_keep_their_times(start: Model, from: Size, to: Size) {
  spec (before, all) = (start.after(from).events, start.after(to).events)

  require start.events.is_empty(), from <= to
  decreases to

  claim before.is_prefix_of(all)
  claim every at, event in all {
    event.step < to and (event.step < from) == (at < before.size)
  }

  if to > 0 {
    events_keep_their_times(start, min(from, to - 1), to - 1)
    presses_keep_their_time(start.after(to - 1), to - 1)
  }
}

pub proof fn events_are_in_order(start: Model, steps: Size) {
  spec events = start.after(steps).events

  require start.events.is_empty()

  claim every at, event in events {
    every earlier in 0..at { events[earlier].step <= event.step }
  } by {
    events_keep_their_times(start, 0, steps)
    events_keep_their_times(start, event.step + 1, steps)
  }
}

spec fn Event.obeys(self, thresholds: Thresholds) -> Bool {
  match @kind {
    :start(voltage) => voltage >= thresholds.high
    :reset(voltage) => voltage < thresholds.low
    :press(_, _) => true
  }
}

pub spec fn starts_in(events: [Event]) -> Int { events.count(event => event.kind is :start(_)) }

pub spec fn resets_in(events: [Event]) -> Int { events.count(event => event.kind is :reset(_)) }
