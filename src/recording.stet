// Records a playback as a WAV file, a batch at a time, so that hours of it need no more memory.
import ./mixer { Mixer, bytes_per_step }
import ./playback { Batch, Playback }
import ./report { EventLog }
import ./units { samples_per_step }
import ./wav

// A WAV file holds about 12.4 hours.
pub const max_steps = wav.max_samples / samples_per_step

const steps_per_batch = 4096

// Plays to the end, and prints the log as it goes. If a write fails, the log can still be finished.
pub fn write<E>(edit playback: Playback, edit log: EventLog, write_at: fn(Size, [u8]) fails E) {
  write_at(0, wav.header(0))

  var mixer = Mixer()
  var batch = Batch(steps_per_batch)
  var piece = List.filled(steps_per_batch * bytes_per_step, u8(0))
  var at = wav.header_bytes
  while playback.ending() is none {
    playback.play(edit batch)
    log.add(batch.events)
    log.print_if_long()

    size = batch.heard().size * bytes_per_step
    mixer.render(batch.heard(), edit piece[..size])
    write_at(at, piece[..size])
    at += size
  }

  log.finish(edit playback)
  write_at(0, wav.header(playback.steps * samples_per_step))
}
