// Records a playback as a WAV file, a little at a time, so that hours of it need no more memory.
import cores
import io
import queue { Queue, Request, Response }
import ./clips { Clip }
import ./drafts { Draft }
import ./interrupts
import ./mixer { Mixer, bytes_per_step }
import ./pieces { PieceWriter }
import ./playback { Model, Playback }
import ./report { Reporter }
import ./sound { Sound }
import ./units { samples_per_step }
import ./wav

// A WAV file holds about 12.4 hours.
pub const max_steps = wav.max_samples / samples_per_step

// A section is a core's share of the work, and is about two minutes of sound.
const steps_per_section = 1 << 18

// A batch's sounds and samples fit in the fastest cache.
const steps_per_batch = 256
const bytes_per_batch = steps_per_batch * bytes_per_step

// This is enough for about 40,000 markers.
const max_held_name_bytes = 1 << 20

// This many can keep up with the scout.
const max_renderers = 3

// What's to be recorded. A whole run hasn't begun yet, and a clip's log has been printed already.
pub type Subject = whole(Playback) | clip(Clip)

// What one core does for a recording.
type Job = scout | keep_syncing | write_markers(read Clip) | render(first: Size)

// Records the sound on several cores, and returns how many steps it has. A whole run's log is
// printed on the way, and is finished even if the file can't be.
//
// The toy's steps have to be taken in order, so a scout runs ahead without making any sound, and
// leaves a copy of the playback at the start of each section. A renderer plays that section again,
// which is quicker than fetching its sounds from another core's cache.
pub fn write(subject: Subject, file: Draft, section_steps: Size = steps_per_section) -> Size {
  proved require if subject is :whole(playback) { playback.steps == 0 }

  with Sections = Queue<Playback>.new(max_renderers),
      Unsynced = Queue<()>.new(1),
      Outcome = Results {} {
    jobs = jobs_for(subject)
    cores.each(jobs.size, core => match jobs[core] {
      :scout => scout(subject, section_steps)
      :keep_syncing => keep_syncing(file)
      :write_markers(clip) => write_markers(clip, file)
      :render(first) => render_sections(file, first)
    })

    Outcome.raise_failure()
    (steps, markers) = match subject {
      :whole(_) => (Outcome.run_steps(), wav.Markers {})
      :clip(clip) => (clip.steps(), clip.contents.markers)
    }

    file.resize(offset_of(steps) + markers.size())
    file.write_at(0, wav.header(steps * samples_per_step, markers))
    steps
  }
}

fn jobs_for(subject: Subject) -> List<Job> {
  renderers = min(cores.count(), max_renderers)
  var jobs: List<Job> = [:scout, :keep_syncing]
  match subject {
    :whole(_) => jobs.grow_by(renderers, :render(0))
    :clip(clip) => {
      jobs.push(:write_markers(clip))
      jobs.grow_by(renderers, :render(clip.from()))
    }
  }

  jobs
}

// Records on one core, for an output that has to be written in order. The header comes first, so
// `steps` has to come from an earlier run of the same playback.
pub fn write_in_order<E>(playback: Playback, steps: Int, add: fn([u8]) fails E) {
  add(wav.header(steps * samples_per_step))
  render_in_order(playback, add)
}

pub fn write_clip_in_order<E>(
  clip: Clip,
  name_room: Size = max_held_name_bytes,
  add: fn([u8]) fails E,
) {
  add(clip.header())
  render_in_order(clip.replay.playback.section(clip.steps()), add)

  // The names have to wait for the last cue. If they're too many to hold, they're played again.
  if clip.contents.markers.name_bytes <= name_room {
    var names = List<u8>()
    clip.write_markers(add, piece => names.extend(piece))
    add(names)
  } else {
    clip.write_markers(add, _ => {})
    clip.write_markers(_ => {}, add)
  }
}

fn render_in_order<E>(playback: Playback, add: fn([u8]) fails E) {
  var renderer = Renderer(playback), buffer = [u8(0); bytes_per_batch]
  while not renderer.is_finished() {
    interrupts.check()
    size = renderer.render(edit buffer)
    add(buffer[..size])
  }
}

locked port Sections = Queue<Playback> { handle }
fn sections(take request: Request<Playback>) -> Response<Playback> { Sections.handle(request) }

// This has an item if a section has been written since the latest sync began.
locked port Unsynced = Queue<()> { handle }
fn unsynced(take request: Request<()>) -> Response<()> { Unsynced.handle(request) }

// The first failure of any core's, and a whole run's length, which only the scout finds out.
locked port Outcome = Results { set_run_steps, run_steps, set_failure, has_failed, raise_failure }
type Results { length: Size = 0, failure: io.Error? = none }

fn Results.set_run_steps(edit self, steps: Size) { @length = steps }

fn Results.run_steps(self) -> Size { @length }

fn Results.set_failure(edit self, take failure: io.Error) {
  if @failure is none { @failure = failure }
}

fn Results.has_failed(self) -> Bool { @failure is not none }

fn Results.raise_failure(self) fails io.Error {
  if @failure is some(failure) { fail failure }
}

fn scout(subject: Subject, section_steps: Size) {
  proved require if subject is :whole(playback) { playback.steps == 0 }

  match subject {
    :whole(playback) => scout_whole(playback, section_steps)
    :clip(clip) => scout_clip(clip, section_steps)
  }

  queue.close(sections)
  queue.close(unsynced)
}

fn scout_whole(playback: Playback, section_steps: Size) {
  proved require playback.steps == 0

  var reporter = Reporter(playback)
  while not reporter.is_finished {
    section = reporter.playback.section(section_steps)
    if not Outcome.has_failed() { _ = queue.put(sections, section) }
    reporter.run(section_steps)
  }

  Outcome.set_run_steps(reporter.playback.steps)
}

fn scout_clip(clip: Clip, section_steps: Size) {
  var replay = copy clip.replay
  for first in clip.from()..clip.to by section_steps {
    if Outcome.has_failed() { break }

    replay.skip_to(first)
    _ = queue.put(sections, replay.playback.section(min(section_steps, clip.to - first)))
  }
}

// The file's sound begins at the step `first`.
fn render_sections(file: Draft, first: Size) {
  while take queue.pop(sections) is :ok(section) {
    write_section(section, file, first) catch e { Outcome.set_failure(e) }
    _ = queue.try_put(unsynced, ())
  }
}

fn write_markers(clip: Clip, file: Draft) {
  var cues_at = offset_of(clip.steps())
  var names_at = cues_at + clip.contents.markers.cue_chunk_size()
  clip.write_markers(
    cues => {
      file.write_at(cues_at, cues)
      cues_at += cues.size
    },
    names => {
      file.write_at(names_at, names)
      names_at += names.size
    },
  ) catch io.Error(e) {
    Outcome.set_failure(e)
  }
}

// Keeps the disk busy, which would otherwise begin only at the final sync.
fn keep_syncing(file: Draft) {
  while queue.pop(unsynced) is :ok(_) {
    file.sync() catch e { Outcome.set_failure(e) }
  }
}

fn write_section(take section: Playback, file: Draft, first: Size) {
  var writer = PieceWriter(offset_of(section.steps - first), room: bytes_per_batch)
  var renderer = Renderer(section)
  while not renderer.is_finished() { writer.add(file, (edit room) => renderer.render(edit room)) }
  writer.finish(file)
}

fn offset_of(step: Size) -> Size { wav.header_bytes + step * bytes_per_step }

// Turns a playback into samples. `sounds` is scratch space.
type Renderer { playback: Playback, mixer: Mixer, sounds: [Sound; steps_per_batch] }
  // The mixer has counted just the ticks that the toy has, wherever it began. So sections join up.
  claim @mixer == Mixer.following(@playback.toy)

fn Renderer.new(take playback: Playback) -> Renderer {
  Renderer { mixer: Mixer.following(playback.toy), playback, sounds: [Sound {}; steps_per_batch] }
}

fn Renderer.is_finished(self) -> Bool { @playback.ending() is not none }

// Puts the next batch's samples at the start of `room`, and returns their size in bytes.
inline fn Renderer.render(edit self, edit room: [u8]) -> Size {
  require room.size >= bytes_per_batch

  claim result == (@playback.steps - old @playback.steps) * bytes_per_step

  spec first = @playback.steps
  count = @playback.listen(edit @sounds)
  proof mixer_keeps_up(@playback.start, first, @sounds[..count], count)
  @mixer.render(@sounds[..count], edit room[..count * bytes_per_step])
  count * bytes_per_step
}

proof fn mixer_keeps_up(start: Model, first: Size, sounds: [Sound], count: Size) {
  require count <= sounds.size, first + count <= Size.largest()
  require every at, sound in sounds { sound == start.sound_of(first + at) }
  decreases count

  claim Mixer.following(start.after(first).toy).after(sounds, count)
    == Mixer.following(start.after(first + count).toy)

  if count > 0 {
    last = first + count - 1
    mixer_keeps_up(start, first, sounds, count - 1)
    unfold start.sound_of(last)
    mixer.keeps_up_with(start.after(last).pressed(last).toy)
  }
}
