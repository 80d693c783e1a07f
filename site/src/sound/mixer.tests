import ../rules/mouth { Mouth }
import ./listening { loudness, rate, strongest }

const fourth = Mouth { first: 4, last: 4 }
const resting = Cue { harp: Harp {}, playing: Playing { lips: fourth } }
const drawing = Cue { harp: Harp {}, playing: Playing { lips: fourth, breath: :draw } }

// Gives the left and right channels. Each block lasts 2.7 ms.
fn record(edit mixer: Mixer, blocks: Int) -> (List<F64>, List<F64>) {
  var left = List<F64>(), right = List<F64>()
  for _ in 0..blocks {
    var output = List.filled(256, F32(0.0))
    mixer.fill(edit output)
    for i in 0..128 {
      left.push(F64(output[2 * i]))
      right.push(F64(output[2 * i + 1]))
    }
  }

  (left, right)
}

test "a note reaches both ears, and its echo dies away" {
  var mixer = Mixer(rate, drawing)
  _ = record(edit mixer, 200)  // While the echo builds up, it shifts the phase.
  (left, right) = record(edit mixer, 60)
  expect strongest(left, 560, 620) == 587 and strongest(right, 560, 620) == 587
  mixer.cue = resting
  _ = record(edit mixer, 15)
  expect loudness(record(edit mixer, 15).0) > 0.005
  _ = record(edit mixer, 400)
  expect loudness(record(edit mixer, 15).0) < 0.0001
}

test "the rails knock on the beat, and stay well under the harmonica" {
  var mixer = Mixer(rate, Cue { ..resting, has_rails: true })
  (rails, _) = record(edit mixer, 300)
  second_beat = 30_000
  expect loudness(rails[second_beat..second_beat + 1500])
    > 1.5 * loudness(rails[second_beat - 3000..second_beat - 1500])

  mixer = Mixer(rate, drawing)
  expect 0.005 < loudness(rails) < loudness(record(edit mixer, 100).0) / 6.0
}

test "the bass starts on the root of its key" {
  var mixer = Mixer(rate, Cue { ..resting, bass_key: 9 })
  expect strongest(record(edit mixer, 140).0, 80, 160) == 110
}

test "muting silences everything" {
  var mixer = Mixer(rate, Cue { ..drawing, has_rails: true, bass_key: 7 })
  _ = record(edit mixer, 40)
  mixer.cue.is_muted = true
  _ = record(edit mixer, 80)
  expect loudness(record(edit mixer, 10).0) < 0.00001
}

test "no run of cues gives a sample that's out of range" (cues: List<Cue>, is_slow: Bool) {
  var mixer = Mixer(if is_slow { 16000.0 } else { rate }, resting)
  for cue in cues[..min(cues.size, 6)] {
    mixer.cue = cue
    (left, right) = record(edit mixer, 8)
    expect (left + right).all(sample => sample.abs() <= 1.0)
  }
}
