// The voice and the volume of a note that rings on, or is cut off.
import crc
import server/scenarios { read_file_bytes, run_command }
import /src/main { saved_file, soft, soft_until_pressed, with_tool }
import /src/wav_reader { largest_jump, markers_in, samples_in }

// Records a tune as out.wav, and returns the samples. Its log has to have this CRC-32.
fn samples_of(source: Str, options: Str, log_crc: u32) -> List<i16> {
  scenarios.write_file("tune", source)
  result = run_command("tune {options} -o out.wav")
  expect result.exit_code == 0 and crc.crc32(0, result.stdout) == log_crc

  file = saved_file("out.wav")
  expect markers_in(file).is_empty()
  samples_in(file)
}

test "a note dies away in its own voice at the tune's end" with scenarios {
  with_tool(() => {
    audio = samples_of("{soft}\nplay A4", "", log_crc: 1_746_576_374)
    expect audio[25_175..][..3] == [-21_415, -20_005, -19_135]
    expect largest_jump(audio) <= 1410
  })
}

test "a note dies away in its own voice at every reset" with scenarios {
  source = "{soft}\nlamps 3\nlabel a\nplay C4 E4 G4\njump a"
  with_tool(() => {
    audio = samples_of(source, "", log_crc: 3_821_386_972)
    expect audio[1_772_831..][..3] == [-8268, -7923, -7579]
    expect largest_jump(audio) <= 968
  })
}

test "a note dies away in its own voice when a button chooses another" with scenarios {
  source = "{soft_until_pressed}\nvoice pulse\nplay C5"
  with_tool(() => {
    audio = samples_of(source, "--press b@0.25", log_crc: 3_218_804_784)
    expect audio[11_999..][..3] == [4120, 3949, 3777]
    expect audio[36_191..][..3] == [-2484, -2378, -2275]
  })
}

test "a note dies away in its own voice at the start of another core's section" with scenarios {
  source = "{soft_until_pressed}\nplay -"
  with_tool(() => {
    audio = samples_of(source, "--capacity 150 --press b@131.072", log_crc: 4_291_533_291)
    expect audio[6_291_455..][..3] == [20_678, 19_816, 18_955]
  })
}

test "a button's note dies away in its own voice when it resets the toy" with scenarios {
  source = "play C5\nsleep\nbutton b\nvoice saw\nfade off\nlamps 3\nplay C7>C5:2"
  options = "--charge 30 --resistance 14 --capacitor 47 --press b@1"
  with_tool(() => {
    audio = samples_of(source, options, log_crc: 1_616_631_631)
    expect audio[48_335..][..3] == [-5547, -5312, -5082]
  })
}

test "a note that a press starts at once is in the square voice from the first" with scenarios {
  with_tool(() => {
    _ = samples_of("{soft_until_pressed}\nplay C5", "--press b@0.25", log_crc: 4_147_397_364)
    expect read_file_bytes("out.wav").map(file => crc.crc32(0, file)) == 1_554_580_774
  })
}

test "a note keeps its voice through a `voice` line, and dies away in it" with scenarios {
  with_tool(() => {
    audio = samples_of("{soft}\nplay A4\nvoice square\nplay -\n", "", log_crc: 4_036_854_691)
    expect audio[25_175..][..3] == [-21_415, -20_746, -19_847]
    expect largest_jump(audio) <= 1376
  })
}

test "a note keeps its voice until the next one takes over" with scenarios {
  source = "{soft}\nplay A4\nvoice square\nvolume 1\nplay C5\n"
  with_tool(() => {
    audio = samples_of(source, "", log_crc: 3_458_655_280)
    expect audio[25_199..][..3] == [-2566, -1645, -806]
    expect largest_jump(audio) <= 2351
  })
}

test "raising the volume doesn't make a quiet note pop" with scenarios {
  with_tool(() => {
    audio = samples_of("fade off\nvolume 1\nplay A4\nvolume 15\nplay -\n", "", log_crc: 45_516_555)
    expect audio[24_863..][..3] == [-1182, -1182, -1182]
    expect audio.map(sample => Int(sample).abs()).max() == 1183
  })
}

test "a note at volume 0 stays silent when the volume is raised" with scenarios {
  source = "fade off\nvolume 0\nplay A4\nvolume 15\nplay -\n"
  with_tool(() => {
    expect samples_of(source, "", log_crc: 3_859_411_029) == List.filled(48_912, i16(0))
  })
}
