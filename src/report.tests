fn plain_seconds(steps: Int) -> Text { "{steps / 2000}.{(steps % 2000 * 5).zero_pad(4)} s" }

fn plain_line(step: Int, text: Str) -> Text { "{plain_seconds(step).pad_start(12)}  {text}\n" }

test "the lines are those that plain formatting gives" (length: u32, voltage: Microvolts) {
  volts = "{voltage / 1_000_000}.{(voltage % 1_000_000 / 1000).zero_pad(3)} V"
  for digits in 0..8 {
    start = 2000 * Int(10).pow(digits) - 1
    var log = EventLog {}
    events = [
      Event { step: start, kind: :press("horn", false) },
      Event { step: start, kind: :start(voltage) },
      Event { step: start + 1, kind: :press("horn", true) },
      Event { step: start + length, kind: :reset(voltage) },
    ]

    for event in events { log.add(event) }
    expect log.text == concat([
      plain_line(start, "press  horn, while the toy is off"),
      plain_line(start, "start  {volts}"),
      plain_line(start + 1, "press  horn"),
      plain_line(start + length, "reset  {volts}  after {plain_seconds(length)}"),
    ])
  }
}

test "a signal that's first noticed by a print is an interruption like any other" {
  var log = EventLog {}
  log.add(Event { step: 27, kind: :start(2_400_000) })
  Stdout.write_unbuffered.answer_next(:canceled)
  expect log.print() fails Interrupted {}
}
