import ../plain
import ../rules/harp { HoleNumber }
import ../rules/hole { Breath }
import ../rules/mouth { Mouth }
import ./listening { Cents, block_size, has_note, loudness, rate, strays, strongest }

const fourth = Mouth { first: 4, last: 4 }
const resting = Cue { harp: Harp {}, playing: Playing { lips: fourth } }
const drawing = Cue { harp: Harp {}, playing: Playing { lips: fourth, breath: :draw } }

// Records the left and right channels.
fn both_ears(edit mixer: Mixer, blocks: Int) -> (List<F64>, List<F64>) {
  var left = List<F64>(), right = List<F64>()
  for _ in 0..blocks {
    var output = List.filled(2 * block_size, F32(0.0))
    mixer.fill(edit output)
    for i in 0..block_size {
      left.push(F64(output[2 * i]))
      right.push(F64(output[2 * i + 1]))
    }
  }

  (left, right)
}

// What the left ear hears of a cue, once the last one's echo has gone and this one's has built up.
fn settled(edit mixer: Mixer, cue: Cue) -> List<F64> {
  mixer.cue = cue
  _ = both_ears(edit mixer, 260)
  both_ears(edit mixer, 60).0
}

fn cue_for(tuned: Harp, number: HoleNumber, breath: Breath, pull: Int = 0) -> Cue {
  Cue {
    harp: tuned,
    playing: Playing { lips: Mouth { first: number, last: number }, breath, pull },
  }
}

test "a note reaches both ears, and its echo dies away" {
  var mixer = Mixer(rate, drawing)
  _ = both_ears(edit mixer, 200)  // While the echo builds up, it shifts the phase.
  (left, right) = both_ears(edit mixer, 60)
  expect strongest(left, 560, 620) == 587 and strongest(right, 560, 620) == 587
  mixer.cue = resting
  _ = both_ears(edit mixer, 15)
  expect loudness(both_ears(edit mixer, 15).0) > 0.005
  _ = both_ears(edit mixer, 400)
  expect loudness(both_ears(edit mixer, 15).0) < 0.0001
}

test "a reed that's retuned in the middle of a note is heard at its new pitch" {
  var mixer = Mixer(rate, drawing)
  expect has_note(settled(edit mixer, drawing), 587.33)
  raised = Harp { draw: [0, 0, 0, 1, 0, 0, 0, 0, 0, 0] }
  expect has_note(settled(edit mixer, Cue { ..drawing, harp: raised }), 622.25)
}

test "raising the lower reed stops a bend that's being held from going as deep" {
  var mixer = Mixer(rate, resting)
  expect has_note(settled(edit mixer, cue_for(Harp {}, 3, :draw, pull: 300)), 415.30)
  paddy = Harp { blow: [0, 0, 2, 0, 0, 0, 0, 0, 0, 0] }
  expect has_note(settled(edit mixer, cue_for(paddy, 3, :draw, pull: 300)), 452.89)
}

test "whatever was played before, a hole is heard at the pitch that its tuning and bend give" (
  before: Cue,
  tuned: Harp,
  number: HoleNumber,
  breath: Breath,
  pull: Cents,
) {
  set_time_limit(120s)
  var mixer = Mixer(rate, Cue { harp: before.harp, playing: before.playing })
  _ = both_ears(edit mixer, 15)
  heard = settled(edit mixer, cue_for(tuned, number, breath, pull))
  hertz = plain.hertz(plain.pitch(tuned, number, breath, pull))
  expect has_note(heard, hertz) and strays(heard, [hertz]) == []
}

test "the pitch is the same at any sample rate" {
  device = each(8000.0, 44100.0, 96000.0)
  var mixer = Mixer(device, resting)

  // A recording that's measured at another rate seems higher or lower in proportion.
  expect has_note(settled(edit mixer, cue_for(Harp {}, 6, :draw)), 880.0 * rate / device)
}

test "the rails knock on the beat, and stay well under the harmonica" {
  var mixer = Mixer(rate, Cue { ..resting, has_rails: true })
  (rails, _) = both_ears(edit mixer, 300)
  second_beat = 30_000
  expect loudness(rails[second_beat..second_beat + 1500])
    > 1.5 * loudness(rails[second_beat - 3000..second_beat - 1500])

  mixer = Mixer(rate, drawing)
  expect 0.005 < loudness(rails) < loudness(both_ears(edit mixer, 100).0) / 6.0
}

test "a cupped note stands well clear of the rails on every hole" {
  set_time_limit(120s)
  var mixer = Mixer(rate, Cue { ..resting, has_rails: true })
  rails = loudness(both_ears(edit mixer, 300).0)
  for number in 1..=10 {
    for breath in [Breath.blow, :draw] {
      var cue = cue_for(Harp {}, number, breath)
      cue.playing.is_cupped = true
      expect loudness(settled(edit mixer, cue)) > 5.0 * rails
    }
  }
}

test "the bass starts on the root of its key" {
  var mixer = Mixer(rate, Cue { ..resting, bass_key: 9 })
  expect strongest(both_ears(edit mixer, 140).0, 80, 160) == 110
}

test "muting silences everything" {
  var mixer = Mixer(rate, Cue { ..drawing, has_rails: true, bass_key: 7 })
  _ = both_ears(edit mixer, 40)
  mixer.cue.is_muted = true
  _ = both_ears(edit mixer, 80)
  expect loudness(both_ears(edit mixer, 10).0) < 0.00001
}

test "no run of cues gives a sample that's out of range" (cues: List<Cue>, is_slow: Bool) {
  var mixer = Mixer(if is_slow { 16000.0 } else { rate }, resting)
  for cue in cues[..min(cues.size, 6)] {
    mixer.cue = cue
    (left, right) = both_ears(edit mixer, 8)
    expect (left + right).all(sample => sample.abs() <= 1.0)
  }
}

// These figures were taken before there was a vibrato. Each depends on the wave's exact phase too.
test "without vibrato, notes, bends, chords and cupped hands sound just as they did" {
  var mixer = Mixer(rate, resting), heard = List<Text>()
  for playing in [
    drawing.playing,
    Playing { ..drawing.playing, pull: 100 },
    Playing { lips: Mouth { first: 5, last: 8 }, breath: :blow, is_cupped: true },
    resting.playing,
  ] {
    mixer.cue.playing = playing
    (left, right) = both_ears(edit mixer, 60)
    heard.push("{loudness(left).to_fixed(6)} {right[right.size - 1].to_fixed(6)}")
  }

  expect heard
    == ["0.153845 -0.366578", "0.182532 -0.020932", "0.208922 -0.055880", "0.057675 -0.000807"]
}
