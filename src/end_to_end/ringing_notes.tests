// The voice and the volume of a note that rings on, or is cut off.
import crc
import server/scenarios
import /src/main { saved_file, soft, soft_until_pressed, with_tool }
import /src/wav_reader { largest_jump, markers_in, samples_in }
import ./expected { expect_log }

// Records a tune as out.wav, and returns the samples. It has to print the log of this name.
fn samples_of(source: Str, options: Str, log: Str) -> List<i16> {
  scenarios.write_file("tune", source)
  expect_log("tune {options} -o out.wav", log)

  file = saved_file("out.wav")
  expect markers_in(file).is_empty()
  samples_in(file)
}

test "a note dies away in its own voice at the tune's end" with scenarios {
  with_tool(() => {
    audio = samples_of("{soft}\nplay A4", "", log: "note_at_end")
    expect audio[25_175..][..3] == [-21_415, -20_005, -19_135]
    expect largest_jump(audio) <= 1410
  })
}

test "a note dies away in its own voice at every reset" with scenarios {
  source = "{soft}\nlamps 3\nlabel a\nplay C4 E4 G4\njump a"
  with_tool(() => {
    audio = samples_of(source, "", log: "note_at_resets")
    expect audio[1_772_831..][..3] == [-8268, -7923, -7579]
    expect largest_jump(audio) <= 968
  })
}

test "a note dies away in its own voice when a button chooses another" with scenarios {
  source = "{soft_until_pressed}\nvoice pulse\nplay C5"
  with_tool(() => {
    audio = samples_of(source, "--press b@0.25", log: "note_at_press")
    expect audio[11_999..][..3] == [4120, 3949, 3777]
    expect audio[36_191..][..3] == [-2484, -2378, -2275]
  })
}

test "a note dies away in its own voice at the start of another core's section" with scenarios {
  source = "{soft_until_pressed}\nplay -"
  with_tool(() => {
    audio = samples_of(source, "--capacity 150 --press b@131.072", log: "note_at_section")
    expect audio[6_291_455..][..3] == [20_678, 19_816, 18_955]
  })
}

test "a button's note dies away in its own voice when it resets the toy" with scenarios {
  source = "play C5\nsleep\nbutton b\nvoice saw\nfade off\nlamps 3\nplay C7>C5:2"
  options = "--charge 30 --resistance 14 --capacitor 47 --press b@1"
  with_tool(() => {
    audio = samples_of(source, options, log: "note_that_resets")
    expect audio[48_335..][..3] == [-5547, -5312, -5082]
  })
}

test "a note that a press starts at once is in the square voice from the first" with scenarios {
  with_tool(() => {
    _ = samples_of("{soft_until_pressed}\nplay C5", "--press b@0.25", log: "note_started_by_press")
    expect crc.crc32(0, saved_file("out.wav")) == 1_554_580_774
  })
}

test "a note keeps its voice through a `voice` line, and dies away in it" with scenarios {
  with_tool(() => {
    audio = samples_of("{soft}\nplay A4\nvoice square\nplay -\n", "", log: "voice_then_rest")
    expect audio[25_175..][..3] == [-21_415, -20_746, -19_847]
    expect largest_jump(audio) <= 1376
  })
}

test "a note keeps its voice until the next one takes over" with scenarios {
  source = "{soft}\nplay A4\nvoice square\nvolume 1\nplay C5\n"
  with_tool(() => {
    audio = samples_of(source, "", log: "voice_then_note")
    expect audio[25_199..][..3] == [-2566, -1645, -806]
    expect largest_jump(audio) <= 2351
  })
}

test "raising the volume doesn't make a quiet note pop" with scenarios {
  source = "fade off\nvolume 1\nplay A4\nvolume 15\nplay -\n"
  with_tool(() => {
    audio = samples_of(source, "", log: "volume_raised_from_1")
    expect audio[24_863..][..3] == [-1182, -1182, -1182]
    expect audio.map(sample => Int(sample).abs()).max() == 1183
  })
}

test "a note at volume 0 stays silent when the volume is raised" with scenarios {
  source = "fade off\nvolume 0\nplay A4\nvolume 15\nplay -\n"
  with_tool(() => {
    expect samples_of(source, "", log: "volume_raised_from_0") == List.filled(48_912, i16(0))
  })
}
