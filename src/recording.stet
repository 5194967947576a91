// Records a playback as a WAV file, a batch at a time, so that hours of it need no more memory.
import ./mixer { Mixer }
import ./playback { Batch, Playback }
import ./report { EventLog }
import ./units { samples_per_step }
import ./wav

// A WAV file holds about 12.4 hours.
pub const max_steps = wav.max_samples / samples_per_step

const steps_per_batch = 4096

// Plays to the end, and prints the log as it goes. If a write fails, the log can still be finished.
pub fn write<E>(edit playback: Playback, edit log: EventLog, write_at: fn(Size, [u8]) fails E) {
  write_at(0, wav.header(0))

  var mixer = Mixer(), batch = Batch(steps_per_batch), piece = List<i16>(), at = wav.header_bytes
  while playback.ending() is none {
    playback.play(edit batch)
    log.add(batch.events)
    log.print_if_long()

    piece.clear()
    for sound in batch.heard() { piece.extend(mixer.render(sound)) }
    write_at(at, wav.encode(piece))
    at += piece.size * wav.bytes_per_sample
  }

  log.finish(edit playback)
  write_at(0, wav.header(playback.steps * samples_per_step))
}
