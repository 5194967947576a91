// The log: its events, its ending and its account of the charge.
import sim
import server/scenarios { CommandResult, run_command }
import /src/assembler { assemble }
import /src/battery { Condition }
import /src/example_toys { greedy_tune }
import /src/main { lines_with, number, with_tool }
import /src/plain { PlainToy }
import /src/rom { Crossing, Rom }
import /src/supervisor { Thresholds }
import ./expected { expect_log }

test "a battery that's too flat to start the toy is left untouched" with scenarios {
  log = """
        0.0000 s  end    the battery is dead, after 0 resets

    Charge, in picocoulombs
      drawn by chip                           0
      drawn by speaker                        0
      drawn by lamps                          0
      drawn by motor                          0
      left in capacitor                       0
      left in battery            36,000,000,000
      at the start               36,000,000,000

    """

  with_tool(() => {
    expect run_command("beep --capacity 1 --charge 1") == CommandResult { stdout: log }
  })
}

test "the log of a whole decline obeys the thresholds, and its account adds up" with scenarios {
  with_tool(() => {
    log = run_command(
      "greedy --capacity 0.03 --capacitor 470 --reset-below 2 --restart-at 3"
    ).stdout
    events = lines_with(log, " V")
    expect events.size > 20
    for index, words in events {
      if index % 2 == 0 {
        expect words[2] == "start" and number(words[3]) >= 3000
      } else {
        expect words[2] == "reset" and number(words[3]) < 2000
        expect number(words[6]) == number(words[0]) - number(events[index - 1][0])
      }
    }

    expect log.contains("the battery is dead, after {events.size / 2} resets")
    amounts =
      (lines_with(log, "drawn by") + lines_with(log, "left in")).map(words => number(words[3]))
    expect amounts.size == 6 and amounts.all(amount => amount > 0)
    expect amounts.sum() == 108_000_000_000
    expect lines_with(log, "at the start")[0][3] == "108,000,000,000"
  })
}

test "it also ends when the toy falls asleep, or when time is up" with scenarios {
  with_tool(() => {
    expect run_command("beep").stdout.contains("end    the toy is asleep, after 0 resets")
    expect run_command("greedy --length 0.25").stdout.contains(" 0.2500 s  end    time is up")
  })
}

test "a chip whose clock has stopped keeps its loads on until it resets" with scenarios {
  toy = "loop --capacity 0.01 --capacitor 1000 --reset-below 0.5 --restart-at 3.5"
  with_tool(() => { expect_log(toy, "frozen_clock") })
}

test "a sleeping toy's log ends only when its motor has stopped" with scenarios {
  with_tool(() => { expect_log("motor", "motor_coasting") })
}

// This follows each option to the toy, and each of the toy's numbers to its line of the log.
test "the log for any options has the plain model's events, end and account" (cross: Bool)
    with scenarios {
  (capacity, percent, ohms) = (1 + Sim.below(20), 100 - Sim.below(90), 1 + Sim.below(60))
  (microfarads, low) = (47 + Sim.below(1000), 1600 - Sim.below(1600))
  (high, press_ms, length_ms) = (low + 1 + Sim.below(2000), Sim.below(300), 600 - Sim.below(600))
  most = min(capacity * percent * 36_000 / microfarads, 4500)
  precharge = sim.one_of([0, most, Sim.below(most + 1)])
  source = "{greedy_tune}\nbutton b\nlamps 1\nplay C5:0.1"

  tune = assemble(source)
  var plain = PlainToy(
    Rom(tune, if cross { [Crossing { first: 0, second: 1 }] } else { [] }),
    Thresholds { low: low * 1000, high: high * 1000 },
    Condition { capacity, fill: percent * 10_000, fresh_resistance: ohms },
    microfarads,
    precharge * 1000,
  )
  var switches = List<(Int, Bool, Int)>(), step = 0, ending = "time is up"
  loop {
    if plain.motor_speed() == 0 and plain.is_dead() { ending = "the battery is dead" }
    if plain.motor_speed() == 0 and plain.chip.is_asleep and step > 2 * press_ms {
      ending = "the toy is asleep"
    }

    if ending != "time is up" or step == 2 * length_ms { break }

    was_on = plain.is_on
    if step == 2 * press_ms { plain.press(tune.buttons["b"]) }
    plain.step()
    if plain.is_on != was_on { switches.push((5 * step, plain.is_on, plain.voltage / 1000)) }
    step += 1
  }

  with_tool(() => {
    scenarios.write_file("tune", source)
    log = run_command(
      [
        "tune --capacity {thousandths(capacity)} --charge {percent} --resistance {ohms}",
        "--capacitor {microfarads} --reset-below {thousandths(low)} --restart-at {thousandths(high)}",
        "--press b@{thousandths(press_ms)} --length {thousandths(length_ms)}",
        "--precharge {thousandths(precharge)}",
        if cross { "--cross 0:1" } else { "" },
      ].join(" ")
    ).stdout

    expect lines_with(log, " V")
        .map(words => (number(words[0]), words[2] == "start", number(words[3])))
      == switches
    expect lines_with(log, "{ending}, after {switches.size / 2} reset")
        .map(words => number(words[0]))
      == [5 * step]

    labels = ["by chip", "by speaker", "by lamps", "by motor", "in capacitor", "in battery"]
    amounts = labels.map(label => number(lines_with(log, label)[0][3]))
    expect amounts[..4] == plain.bills
      and amounts[4..] == [plain.capacitor, plain.ready + plain.reserve]
  })
}

fn thousandths(count: Int) -> Text { "{count / 1000}.{(count % 1000).zero_pad(3)}" }
