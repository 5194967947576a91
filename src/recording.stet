// Records a playback as a WAV file, a little at a time, so that hours of it need no more memory.
import cores
import io
import queue { Queue, Request, Response }
import ./drafts { Draft }
import ./mixer { Mixer, bytes_per_step }
import ./pieces { PieceWriter }
import ./playback { Playback }
import ./report { Reporter }
import ./sound { Sound }
import ./units { samples_per_step }
import ./wav

// A WAV file holds about 12.4 hours.
pub const max_steps = wav.max_samples / samples_per_step

// A section is a core's share of the work, and is about two minutes of sound.
const steps_per_section = 1 << 18

// A batch's sounds and samples fit in the fastest cache.
const steps_per_batch = 256

// This many can keep up with the scout.
const max_renderers = 3

// Prints the log and records the sound, on several cores, and returns how many steps the toy ran.
// The log is finished even if the file can't be.
//
// The toy's steps have to be taken in order, so a scout runs ahead without making any sound, and
// leaves a copy of the playback at the start of each section. A renderer plays that section again,
// which is quicker than fetching its sounds from another core's cache.
pub fn write(playback: Playback, file: Draft, section_steps: Size = steps_per_section) -> Int {
  proved require playback.steps == 0

  with Sections = Queue<Playback>.new(max_renderers),
      Unsynced = Queue<()>.new(1),
      Outcome = Results {} {
    cores.each(2 + min(cores.count(), max_renderers), core => match core {
      0 => scout(playback, section_steps)
      1 => keep_syncing(file)
      else => render_sections(file)
    })

    steps = Outcome.steps()
    file.resize(offset_of(steps))
    file.write_at(0, wav.header(steps * samples_per_step))
    steps
  }
}

// Records on one core, for an output that has to be written in order. The header comes first, so
// `steps` has to come from an earlier run of the same playback.
pub fn write_in_order<E>(playback: Playback, steps: Int, add: fn([u8]) fails E) {
  add(wav.header(steps * samples_per_step))

  var mixer = Mixer.following(playback.toy), buffer = [u8(0); steps_per_batch * bytes_per_step]
  each_batch(playback, sounds => {
    edit bytes = buffer[..sounds.size * bytes_per_step]
    mixer.render(sounds, edit bytes)
    add(bytes)
  })
}

locked port Sections = Queue<Playback> { handle }
fn sections(take request: Request<Playback>) -> Response<Playback> { Sections.handle(request) }

// This has an item if a section has been written since the latest sync began.
locked port Unsynced = Queue<()> { handle }
fn unsynced(take request: Request<()>) -> Response<()> { Unsynced.handle(request) }

locked port Outcome = Results { set_steps, set_failure, has_failed, steps }
type Results { length: Int = 0, failure: io.Error? = none }

fn Results.set_steps(edit self, steps: Int) { @length = steps }

fn Results.set_failure(edit self, take failure: io.Error) {
  if @failure is none { @failure = failure }
}

fn Results.has_failed(self) -> Bool { @failure is not none }

fn Results.steps(self) -> Int fails io.Error {
  if @failure is some(failure) { fail failure }
  @length
}

fn scout(playback: Playback, section_steps: Size) {
  proved require playback.steps == 0

  var reporter = Reporter(playback)
  while not reporter.is_finished {
    section = reporter.playback.section(section_steps)
    if not Outcome.has_failed() { _ = queue.put(sections, section) }
    reporter.run(section_steps)
  }

  Outcome.set_steps(reporter.playback.steps)
  queue.close(sections)
  queue.close(unsynced)
}

fn render_sections(file: Draft) {
  while take queue.pop(sections) is :ok(section) {
    write_section(section, file) catch e { Outcome.set_failure(e) }
    _ = queue.try_put(unsynced, ())
  }
}

// Keeps the disk busy, which would otherwise begin only at the final sync.
fn keep_syncing(file: Draft) {
  while queue.pop(unsynced) is :ok(_) {
    file.sync() catch e { Outcome.set_failure(e) }
  }
}

fn write_section(take section: Playback, file: Draft) {
  var mixer = Mixer.following(section.toy)
  var writer = PieceWriter(offset_of(section.steps), room: steps_per_batch * bytes_per_step)
  each_batch(section, sounds => {
    writer.add(file, sounds.size * bytes_per_step, (edit bytes) => mixer.render(sounds, edit bytes))
  })

  writer.finish(file)
}

fn offset_of(step: Size) -> Size { wav.header_bytes + step * bytes_per_step }

inline fn each_batch<E>(take playback: Playback, hear: fn([Sound]) fails E) {
  var sounds = [Sound {}; steps_per_batch]
  while playback.ending() is none {
    count = playback.listen(edit sounds)
    hear(sounds[..count])
  }
}
