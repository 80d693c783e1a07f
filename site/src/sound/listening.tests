// Ways to record the reeds, and to measure a recording.
import math { tau }
import ../rules/harp { Harp }
import ../rules/playing { Playing }
import ./reeds { Reeds }

const samples_a_ms = 48
pub const rate = 1000.0 * F64(samples_a_ms)

// A block of sound has this many samples, and so lasts 2.7 ms.
pub const block_size = 128

// A pull for a test to generate. The greatest is more than any hole can give.
pub type Cents = Int where 0 <= it <= 1300

// How many blocks it takes to fill a time.
pub fn blocks_in(time: Duration) -> Int { (samples_a_ms * time.ms()).ceil_div(block_size) }

pub fn record(
  edit reeds: Reeds,
  playing: Playing,
  blocks: Int,
  tuned: Harp = Harp {},
) -> List<F64> {
  var samples = List<F64>()
  for _ in 0..blocks {
    var block = List.filled(block_size, 0.0)
    reeds.fill(edit block, tuned, playing)
    samples.append(block)
  }

  samples
}

pub fn loudness(samples: [F64]) -> F64 {
  (math.sum_of(samples, sample => sample * sample) / F64(samples.size)).sqrt()
}

// The amplitude at one frequency.
pub fn strength(samples: [F64], hertz: F64) -> F64 {
  (real, imaginary) = wave_at(samples, hertz)
  2.0 * real.hypot(imaginary) / F64(samples.size)
}

// How much cosine and sine a recording has at one frequency, through a Hann window.
fn wave_at(samples: [F64], hertz: F64) -> (F64, F64) {
  var real = 0.0, imaginary = 0.0
  for i, sample in samples {
    windowed = sample * (1.0 - (tau * F64(i) / F64(samples.size)).cos())
    real += windowed * (tau * hertz * F64(i) / rate).cos()
    imaginary += windowed * (tau * hertz * F64(i) / rate).sin()
  }

  (real, imaginary)
}

// A note's pitch at one moment, in cents above what was expected, and its amplitude then.
pub data Reading { cents: F64, level: F64 }

// Follows one note of a recording, with a reading every 10 ms that takes in 50 ms of sound.
pub fn track(samples: [F64], hertz: F64) -> List<Reading> {
  List.filled_by(samples.size / 480 - 4, i => {
    part = samples[480 * i..480 * (i + 5)]

    // A short look finds the note from far off, and a long one isn't misled by the rest of a chord.
    found = refined(part, refined(part[600..1800], hertz, 48), 480)
    Reading { cents: 1200.0 * (found / hertz).log2(), level: strength(part[480..1920], found) }
  })
}

// Corrects a guess at a note's frequency, by how far its wave turns in `gap` samples.
fn refined(samples: [F64], guess: F64, gap: Int) -> F64 {
  (a, b) = wave_at(samples[..samples.size - gap], guess)
  (c, d) = wave_at(samples[gap..], guess)
  extra = (b * c - a * d).atan2(a * c + b * d) / tau - guess * F64(gap) / rate
  guess + (extra - extra.round()) * rate / F64(gap)
}

// The whole number of hertz in a range at which the recording is strongest.
pub fn strongest(samples: [F64], from: Int, to: Int) -> Int {
  List.filled_by(to - from + 1, i => from + i).max_by(hertz => strength(samples, F64(hertz)))
    else panic("the range is empty")
}

// Whether a recording has a plain note at a frequency, to within five cents.
pub fn has_note(samples: [F64], hertz: F64) -> Bool {
  ten_cents = 1.0058
  found = strength(samples, hertz)
  found > 0.03
    and found > strength(samples, hertz * ten_cents)
    and found > strength(samples, hertz / ten_cents)
}

// The quarter tones, over the harmonica's whole range, at which a recording has sound that's not
// one of these notes or their overtones.
pub fn strays(samples: [F64], notes: [F64]) -> List<F64> {
  // The window smears each frequency this far, in hertz, counting its first side lobe.
  blur = 3.0 * rate / F64(samples.size)
  List
    .filled_by(96, i => 196.0 * (F64(i) / 24.0).exp2())
    .filter(hertz => notes.all(note => (hertz - note * (hertz / note).round()).abs() > blur))
    .filter(hertz => strength(samples, hertz) > 0.005)
}
