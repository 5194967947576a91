// What a playback means, for its claims to refer to. This takes every step singly, and never runs.
part of playback

// A toy at some moment, with the presses that are to come and all the events so far.
pub spec data Model { toy: Toy, schedule: Schedule, events: List<Event> = [] }

// What this beginning has become after so many steps.
pub spec fn Model.after(self, steps: Size) -> Model {
  claim result.toy.has_wiring_of(@toy) and result.toy.supply.stored() <= @toy.supply.stored()

  if steps == 0 { return self }
  before = @after(steps - 1).pressed(steps - 1)
  toy = before.toy.stepped()
  Model { ..before, toy, events: before.events + switches(before.toy.is_on, toy, steps - 1) }
}

// Makes each press that's due by this step.
spec fn Model.pressed(self, step: Size) -> Model {
  decreases @schedule.backlog(step)
  claim result.toy.is_same_but_for_button(@toy)
  claim identical(result, self) or result.toy.is_pressed()

  var schedule = @schedule, toy = @toy
  due = schedule.take_due(step) else return self
  toy.press(due.address)
  event = Event { step, kind: :press(due.press.button, @toy.is_on) }
  Model { toy, schedule, events: @events + [event] }.pressed(step)
}

// Every start and every reset gives one event, at its own step and voltage.
spec fn switches(was_on: Bool, toy: Toy, step: Size) -> [Event] {
  match (was_on, toy.is_on) {
    (false, true) => [Event { step, kind: :start(toy.voltage) }]
    (true, false) => [Event { step, kind: :reset(toy.voltage) }]
    else => []
  }
}

// Whether there's nothing more to hear.
pub spec fn Model.is_over(self) -> Bool {
  is_left_asleep = @toy.sequencer.is_asleep and @schedule.pending().is_empty()
  @toy.motor.speed() == 0 and (@toy.is_dead() or is_left_asleep)
}
