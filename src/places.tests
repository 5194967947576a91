fn parts_of(text: Str) -> (Landmark, Int) {
  place = Place.read(text) else panic("{text} should be a place")
  (place.landmark, place.offset)
}

test "a place is a time, a start, a reset or the end" {
  expect parts_of("0") == (:beginning, 0)
  expect parts_of("1.4695") == (:beginning, 2939)
  expect parts_of("start:1") == (:nth(:start, 1), 0)
  expect parts_of("reset:12") == (:nth(:reset, 12), 0)
  expect parts_of("start:last") == (:last(:start), 0)
  expect parts_of("end") == (:end, 0)
}

test "a landmark may add or take away seconds" {
  expect parts_of("reset:1-10") == (:nth(:reset, 1), -20_000)
  expect parts_of("reset:last+0.25") == (:last(:reset), 500)
  expect parts_of("end-0.0005") == (:end, -1)
}

test "seconds go up to a billion, and a start's number has no limit" {
  expect parts_of("1000000000") == (:beginning, 2_000_000_000_000)
  expect parts_of("end-1000000000") == (:end, -2_000_000_000_000)
  expect parts_of("start:99999999999999999999-1") == (:nth(:start, Size.largest()), -2000)
}

test "anything else is refused" {
  landmarks = ["", "start", "reset:", "reset:0", "reset:-1", "reset:1.5", "press:1", "end:1", "End"]
  seconds = ["0.0001", "0.00051", "1000000000.0005", "end+0.0003", "end-1000000000.0005", "1s", "é"]
  sums = ["-1", "+1", "1+1", "2-1", "end+", "end+-1", "end--1", "end+1+1", "end -1", "end+end"]
  for text in landmarks { expect Place.read(text) is none }
  for text in seconds { expect Place.read(text) is none }
  for text in sums { expect Place.read(text) is none }
}

test "any text is read without a panic" (text: Text) {
  _ = Place.read(each("", "end", "reset:") + text)
}
