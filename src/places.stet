// The places where a clip can begin and end, such as 2.5, reset:1-10 or end.
import ./playback { Event }
import ./units { max_time_in_steps, parse_seconds, steps_in }

pub type Switch = start | reset

// `nth` counts from 1.
pub type Landmark = beginning | nth(Switch, Int) | last(Switch) | end

// Some steps after a landmark, or before it.
pub data Place { landmark: Landmark, offset: Offset = 0, spelling: Text }

type Offset = Int where -max_time_in_steps <= it <= max_time_in_steps

const signs = ascii_set("+-")

Place is Shown {
  fn text(self) -> Text { @spelling }
}

pub Place is FromText {
  misfit = "must be a place, such as 2.5, start:3, reset:last or end-10, in whole half milliseconds"

  fn read(text: Str) -> Place? {
    if parse_steps(text) is some(offset) {
      return Place { landmark: :beginning, offset, spelling: text }
    }

    name = landmark_name(text)
    place = Place { landmark: try parse_landmark(name), spelling: text }
    if name == text { return place }

    steps = try parse_steps(text[name.size + 1..])
    Place { ..place, offset: if text[name.size] == '-' { -steps } else { steps } }
  }
}

fn landmark_name(place: Str) -> Str { place[..place.find_in(signs) else place.size] }

fn parse_landmark(name: Str) -> Landmark? {
  if name == "end" { return :end }

  (word, some(ordinal)) = name.cut(':') else return none
  switch = try Switch.from_name(word)
  if ordinal == "last" { return :last(switch) }

  // A number that's too large to hold is just another that no log reaches.
  number = try ordinal.bytes.parse_size_clamped()
  if number == 0 { none } else { :nth(switch, number) }
}

fn parse_steps(seconds: Str) -> Offset? {
  if seconds.find_in(signs) == 0 { return none }

  steps_in(try parse_seconds(seconds))
}

pub fn beginning() -> Place { Place { landmark: :beginning, spelling: "0" } }

pub fn end() -> Place { Place { landmark: :end, spelling: "end" } }

pub data NeverHappens { name: Text }

// Looks out for a place's landmark as a run's events go by, so that they needn't be kept.
pub type Finder {
  pub readonly place: Place,
  count: Int = 0,
  found: Size? = none,
  pub readonly events: ProofOnly<List<Event>> = proof_only([]),
}
  claim if @place.landmark is :nth(switch, _) { @count == times_of(switch, @events).size }
  claim if @place.landmark is :nth(_, _) | :last(_) {
    @found == @place.landmark.step_in(@events, 0)
  }
  claim every method { @place == old @place }

spec fn times_of(switch: Switch, events: [Event]) -> [Size] {
  match switch {
    :start => events.filter(event => event.kind is :start(_)).map(event => event.step)
    :reset => events.filter(event => event.kind is :reset(_)).map(event => event.step)
  }
}

// When it happens, if it does, in a run with these events and this length.
spec fn Landmark.step_in(self, events: [Event], length: Size) -> Size? {
  match self {
    :beginning => 0
    :nth(switch, number) => times_of(switch, events).get(number - 1)
    :last(switch) => times_of(switch, events).last()
    :end => length
  }
}

// Whether this is its step in such a run.
pub spec fn Place.is_at(self, step: Int, events: [Event], length: Size) -> Bool {
  @landmark.step_in(events, length) is some(landmark)
    and step == min(max(landmark + @offset, 0), length)
}

pub fn Finder.new(take place: Place) -> Finder { Finder { place } }

pub fn Finder.add_all(edit self, events: [Event]) {
  claim @events == old @events + events

  // Every log has finders, so those with nothing to look for mustn't cost anything for each event.
  if @place.landmark is :beginning | :end {
    @events = proof_only(@events + events)
    return
  }

  for event in events { @add(event) }
}

fn Finder.add(edit self, event: Event) {
  claim @events == old @events + [event]

  @events = proof_only(@events + [event])
  match @place.landmark {
    :nth(switch, number) if is_a(switch, event) => {
      @count += 1
      if @count == number { @found = event.step }
    }
    :last(switch) if is_a(switch, event) => @found = event.step
    else => {}
  }
}

// The place's step, once it has had all the events of a run of this length.
pub fn Finder.step(self, length: Size) -> Size {
  claim fails == (@place.landmark.step_in(@events, length) is none)
  claim if succeeds { @place.is_at(result, @events, length) }

  landmark = match @place.landmark {
    :beginning => 0
    :end => length
    :nth(_, _) | :last(_) => @found else fail NeverHappens { name: landmark_name(@place.spelling) }
  }

  (landmark + @place.offset).clamp(0, length)
}

fn is_a(switch: Switch, event: Event) -> Bool {
  match switch {
    :start => event.kind is :start(_)
    :reset => event.kind is :reset(_)
  }
}
