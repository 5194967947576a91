import ./assembler { assemble }
import ./example_toys { schedule_of }

fn two_buttons() -> Tune { assemble("button a\nsleep\nbutton b\nlabel c") }

test "presses fall due in order of time, and then in the order they were given" {
  var schedule = schedule_of(["b@0.004", "a@0.001+0.003", "b@0"], two_buttons())
  var pressed = List<(Int, u16)>()
  for step in 0..15 {
    while schedule.take_due(step) is some(due) { pressed.push((step, due.address)) }
  }

  expect pressed == [(0, 1), (2, 0), (8, 1), (8, 0), (14, 0)]
  expect not schedule.is_empty()
}

test "only a button can be pressed" {
  expect schedule_of(["c@1"], two_buttons()) fails UnknownButton { name: "c" }
}

test "a press needs a time, and its period can't be zero" {
  expect Press.read(each("a", "a@", "a@-1", "a@1s", "a@1+", "a@1+0", "a@0.0001", "a@1@2")) is none
}

test "a press reads back as it prints" (at: Seconds, period: Period?) {
  press = Press { button: "horn", at, period }
  expect Press.read("{press}") == press
}
