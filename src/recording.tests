import sim
import tasks
import server/scenarios { read_file_bytes, run_command }
import ./example_toys { any_twins, strong, toy_with }
import ./presses { Press, Schedule }

fn recorded_in_order(playback: Playback) -> List<u8> {
  var finished = copy playback, bytes = List<u8>()
  while finished.ending() is none { _ = finished.watch(playback.max_steps) }
  write_in_order(playback, finished.steps, piece => bytes.extend(piece))
  bytes
}

// Runs the scene on a simulated machine whose program records the subject as out.wav. It makes the
// file at once, and writes to it after the delay.
fn with_recorder(subject: Subject, section_steps: Size, delay: Duration = 0s, scene: fn()) {
  scenarios.run(() => {
    file = io.open_to_write("out.wav") catch _ { return 1 }
    _ = tasks.sleep(delay)
    _ = write(subject, Draft { file }, section_steps) catch _ { return 1 }
    0
  }, autostart: false, scene)
}

fn expect_cores_to_write(subject: Subject, section_steps: Size, expected: [u8]) {
  with_recorder(subject, section_steps, () => {
    expect run_command("STET_CORES=4").exit_code == 0
    expect read_file_bytes("out.wav") == expected
  })
}

fn expect_sections_to_join(playback: Playback, section_steps: Size) {
  expect_cores_to_write(:whole(playback), section_steps, recorded_in_order(playback))
}

test "sections that are recorded at once make the same file as one core does" (size: u8)
    with scenarios {
  (toy, _) = any_twins()
  schedule = Schedule([Press { button: "a", at: 0.1, period: 0.25 }], toy.rom.tune)
  expect_sections_to_join(Playback(toy, schedule, Sim.below(2000)), 20 + Int(size))
}

test "the lines that have been worked out are printed even while the disk hangs" (size: u8)
    with scenarios {
  (toy, _) = any_twins()
  schedule = Schedule([Press { button: "a", at: 0, period: 0.025 }], toy.rom.tune)
  playback = Playback(toy, schedule, 3000)
  section_steps = 20 + Int(size)

  // The scout can always get this far ahead of the renderers.
  var scouted = playback.section(max_renderers * section_steps), events = 0
  while scouted.ending() is none { events += scouted.watch(playback.max_steps).size }

  with_recorder(:whole(playback), section_steps, delay: 2s, () => {
    process = scenarios.start_command("STET_CORES=4")
    _ = tasks.sleep(1s)
    scenarios.set_disk_fault(:stalled("out.wav"))
    _ = tasks.sleep(2s)
    expect process.exit_code() is none and process.stdout().count("\n") >= events

    scenarios.set_disk_fault(:ok)
    expect process.wait_for_exit(1m) == 0
  })
}

test "a clip has the whole recording's samples, and is the same on one core or several" (
  size: u8,
  is_marked: Bool,
) with scenarios {
  (toy, _) = any_twins()
  schedule = Schedule([Press { button: "a", at: 0.01, period: 0.025 }], toy.rom.tune)
  playback = Playback(toy, schedule, 1 + Sim.below(1000))
  whole = recorded_in_order(playback)[44..]
  length = whole.size / 48
  if length == 0 { return }

  from = Sim.below(length)
  to = length - Sim.below(length - from)
  clip = Clip(playback, from, to, is_marked)
  var in_order = List<u8>()
  write_clip_in_order(clip, name_room: Sim.below(400), piece => in_order.extend(piece))
  expect in_order[44..][..in_order.load_le32(40)] == whole[48 * from..48 * to]

  expect_cores_to_write(:clip(clip), 20 + Int(size), in_order)
}

test "long silences read back as zeros, even at the end" with scenarios {
  toy = toy_with("play A4:0.1 -:1 A4:0.1 -:7 A4:0.1 -:9", strong)
  playback = Playback(toy, Schedule([], toy.rom.tune), 15_000)
  expect_sections_to_join(playback, each(4096, 100_000))
}

test "a flood of presses is handed over in batches, and sounds like the last of each moment's" {
  toy = toy_with("button a\nplay A4\nbutton b\nplay A5", strong)
  last = Press { button: "b", at: 0, period: 0.002 }
  presses = List.filled(99, Press { ..last, button: "a" }) + [last]
  var flooded = Playback(toy, Schedule(presses, toy.rom.tune), 300), pressed = 0
  expect recorded_in_order(flooded)
    == recorded_in_order(Playback(toy, Schedule([last], toy.rom.tune), 300))

  while flooded.ending() is none {
    events = flooded.watch(300)
    expect events.size < 400
    pressed += events.count(event => event.kind is :press(_, _))
  }

  expect pressed == 100 * 75
}
