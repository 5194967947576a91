// Records a playback as a WAV file, a piece at a time, so that hours of it need no more memory.
import ./mixer { Mixer, sound_of }
import ./playback { Playback }
import ./units { samples_per_step }
import ./wav

// A WAV file holds about 12.4 hours.
pub const max_steps = wav.max_samples / samples_per_step

const samples_per_piece = 1 << 15

// The header comes first, so `steps` has to come from an earlier run of the same playback.
pub fn write<E>(playback: Playback, steps: Int, add: fn([u8]) fails E) {
  add(wav.header(steps * samples_per_step))

  var mixer = Mixer(), piece = List<i16>()
  outcome = playback.run(on_event: (_, _, _) => {}, on_step: toy => {
    piece.extend(mixer.render(sound_of(toy)))
    if piece.size >= samples_per_piece {
      add(wav.encode(piece))
      piece.clear()
    }
  })

  add(wav.encode(piece))
  if outcome.steps != steps { panic("every run of a playback has the same length") }
}
