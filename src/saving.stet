// Prints a run's log, and saves its sound or a clip of that under the name that was asked for.
import io
import ./clips { Clip }
import ./drafts
import ./places { Place }
import ./playback { Playback }
import ./recording { Subject }
import ./report { Reporter }
import ./wav

// Without its places, a clip runs from the run's beginning to its end.
pub data ClipRequest { from: Place?, to: Place?, is_marked: Bool }

pub data EmptyClip {}

// Returns whether the sound stops because the WAV file is full.
pub fn save_whole(playback: Playback, wav_file: Path) -> Bool {
  proved require playback.steps == 0

  var reporter = Reporter(playback)
  save(:whole(playback), edit reporter, wav_file) == recording.max_steps
}

// Prints the whole log first, since that settles where the clip is. Returns whether the clip stops
// because the WAV file is full.
pub fn save_clip(playback: Playback, request: ClipRequest, wav_file: Path) -> Bool {
  proved require playback.steps == 0

  // The clip is of the toy in the log, between the places that were asked for.
  claim before Clip.new(replayed, from, to, is_marked, room) {
    identical(replayed, playback)
      and is_marked == request.is_marked
      and room == wav.room
      and any report.EventLog.finish(_, length, _, _) returned _ {
        events = playback.start.after(length).events
        (if request.from is some(place) { place.is_at(from, events, length) } else { from == 0 })
          and if request.to is some(place) { place.is_at(to, events, length) } else { to == length }
      }
  }

  var reporter = Reporter(playback, request.from, request.to)
  reporter.run_to_end()

  from = reporter.from.step(reporter.playback.steps)
  to = reporter.to.step(reporter.playback.steps)
  if to <= from { fail EmptyClip {} }

  clip = Clip(playback, from, to, request.is_marked)
  _ = save(:clip(clip), edit reporter, wav_file)
  clip.is_cut_off
}

// Saves the sound, prints whatever the log still lacks, and returns how many steps were saved. The
// reporter is of the subject's own run. It hasn't begun for a whole one, and has finished for a
// clip.
//
// The usual way is a draft, which several cores can write at once. But a draft can't follow a
// symbolic link, so there's a second, slower way for links. That's also the one that says what's
// wrong with a path that can't be used at all.
fn save(subject: Subject, edit reporter: Reporter, wav_file: Path) -> Size {
  proved require if subject is :whole(playback) { playback.steps == 0 }

  claim never uses files except [drafts.save, recording.write, drafts.Draft.sync, io.save_with]
  claim before drafts.save(path, _) { identical(path, wav_file) }
  claim before io.save_with(path) { identical(path, wav_file) }

  drafted = drafts.save(wav_file, file => write_draft(subject, edit reporter, file))
  drafted else save_through_link(subject, edit reporter, wav_file)
}

fn write_draft(subject: Subject, edit reporter: Reporter, file: drafts.Draft) -> Size {
  proved require if subject is :whole(playback) { playback.steps == 0 }

  steps = recording.write(subject, file)

  // A clip's line is printed before the file has its name, so that a lost log leaves the old file.
  if subject is :clip(clip) {
    file.sync()
    reporter.describe_clip(clip)
  }

  steps
}

fn save_through_link(subject: Subject, edit reporter: Reporter, wav_file: Path) -> Size {
  match subject {
    :whole(playback) => {
      // The header comes first, and only the log can say how long the sound is.
      reporter.run_to_end()
      steps = reporter.playback.steps
      io.save_with(wav_file, add => recording.write_in_order(playback, steps, add))
      steps
    }
    :clip(clip) => {
      // This holds back the last bytes until it ends, so only then is the line known to be true.
      io.save_with(wav_file, add => recording.write_clip_in_order(clip, add))
      as_cleanup(() => reporter.describe_clip(clip))
      clip.steps()
    }
  }
}
