fn parts_of(text: Str) -> (Landmark, Int) {
  place = Place.read(text) else panic("{text} should be a place")
  (place.landmark, place.offset)
}

test "a place is a time, a start, a reset or the end" {
  expect parts_of("0") == (:beginning, 0)
  expect parts_of("1.4695") == (:beginning, 2939)
  expect parts_of("start:1") == (:nth(:start, 1), 0)
  expect parts_of("reset:12") == (:nth(:reset, 12), 0)
  expect parts_of("start:last") == (:last(:start), 0)
  expect parts_of("end") == (:end, 0)
}

test "a landmark may add or take away seconds" {
  expect parts_of("reset:1-10") == (:nth(:reset, 1), -20_000)
  expect parts_of("reset:last+0.25") == (:last(:reset), 500)
  expect parts_of("end-0.0005") == (:end, -1)
}

test "seconds go up to a billion, and a start's number has no limit" {
  expect parts_of("1000000000") == (:beginning, 2_000_000_000_000)
  expect parts_of("end-1000000000") == (:end, -2_000_000_000_000)
  expect parts_of("start:99999999999999999999-1") == (:nth(:start, Size.largest()), -2000)
}

test "anything else is refused" {
  landmarks = ["", "start", "reset:", "reset:0", "reset:-1", "reset:1.5", "press:1", "end:1", "End"]
  seconds = ["0.0001", "0.00051", "1000000000.0005", "end+0.0003", "end-1000000000.0005", "1s", "é"]
  sums = ["-1", "+1", "1+1", "2-1", "end+", "end+-1", "end--1", "end+1+1", "end -1", "end+end"]
  for text in landmarks { expect Place.read(text) is none }
  for text in seconds { expect Place.read(text) is none }
  for text in sums { expect Place.read(text) is none }
}

test "any text is read without a panic" (text: Text) {
  _ = Place.read(each("", "end", "reset:") + text)
}

// Finds a place in a run of 100 steps, whose events come in two batches.
fn step_of(text: Str) -> Int {
  var finder = Finder(Place.read(text) else panic("{text} should be a place"))
  finder.add_all([Event { step: 5, kind: :press("a", false) }, Event { step: 10, kind: :start(9) }])
  finder.add_all([
    Event { step: 20, kind: :reset(1) },
    Event { step: 30, kind: :start(9) },
    Event { step: 40, kind: :press("a", true) },
  ])

  finder.step(100)
}

test "starts and resets are counted apart, from 1" {
  expect ["start:1", "start:2", "start:last"].map(text => step_of(text)) == [10, 30, 30]
  expect ["reset:1", "reset:last", "0.01", "end"].map(text => step_of(text)) == [20, 20, 20, 100]
}

test "a place outside the run moves to its nearer end, after its seconds are added" {
  expect ["start:1-0.0045", "start:1-1", "end-1"].map(text => step_of(text)) == [1, 0, 0]
  expect ["reset:1+0.0395", "reset:1+1", "1"].map(text => step_of(text)) == [99, 100, 100]
}

test "a start or a reset that never happens is named" {
  expect step_of("reset:2-1") fails NeverHappens { name: "reset:2" }
  expect step_of("start:3") fails NeverHappens { name: "start:3" }

  unused = Finder(Place.read("reset:last") else panic("it's a place"))
  expect unused.step(100) fails NeverHappens { name: "reset:last" }
}
