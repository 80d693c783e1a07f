// These measure the reeds' samples, before the compartment's echo. A pitch may be 3 cents off.
import ../plain
import ../rules/harp { Harp, HoleNumber }
import ../rules/hole { Breath }
import ../rules/mouth { Mouth }
import ../rules/playing { Playing }
import ./listening { Cents, Reading, blocks_in, loudness, rate, record, track }
import ./reeds { Reeds }

const d5 = 587.33
const steady = Playing { lips: Mouth { first: 4, last: 4 }, breath: :draw }
const throbbing = Playing { ..steady, has_vibrato: true }

// A note is left to settle, and is then heard without vibrato and with it.
fn without_and_with(
  playing: Playing,
  time: Duration,
  tuned: Harp = Harp {},
) -> (List<F64>, List<F64>) {
  var reeds = Reeds(rate)
  _ = record(edit reeds, playing, blocks_in(350ms), tuned)
  before = record(edit reeds, playing, blocks_in(50ms), tuned)
  (before, record(edit reeds, Playing { ..playing, has_vibrato: true }, blocks_in(time), tuned))
}

// Whether the pitch follows a smooth wave of 4.8 dips a second, which starts at the top.
fn dips_by(readings: [Reading], cents: F64) -> Bool {
  for i, reading in readings {
    seconds = 0.025 + 0.01 * F64(i)
    if not reading.cents.is_near(-cents * (math.pi * 4.8 * seconds).sin().powi(2), 3.0) {
      return false
    }
  }

  readings.size >= 20
}

// The breath's hiss alone moves a reading by a fifth of a cent.
fn is_steady(readings: [Reading], level: F64) -> Bool {
  not readings.is_empty()
    and readings.all(it => it.cents.is_near(0.0, 0.5) and (it.level / level).is_near(1.0, 0.01))
}

// The readings at which the pitch has a bottom.
fn bottoms(readings: [Reading]) -> List<Int> {
  List
    .filled_by(readings.size - 2, i => i + 1)
    .filter(
      i => readings[i].cents < readings[i - 1].cents and readings[i].cents <= readings[i + 1].cents
    )
}

test "draw 4 dips to 577.2 Hz and 70% of its level twelve times in 2.5 seconds, and then steadies" {
  set_time_limit(120s)
  var reeds = Reeds(rate)
  readings = track(record(edit reeds, throbbing, blocks_in(2500ms)), d5)[3..].list()
  full = track(without_and_with(steady, 0ms).0, d5)[0].level
  expect bottoms(readings).size == 12
  for i in bottoms(readings) {
    expect (d5 * (readings[i].cents / 1200.0).exp2()).is_near(577.2, 1.0)
    expect (readings[i].level / full).is_near(0.7, 0.03)

    // Half a pulse later, it's back.
    if readings.get(i + 11) is some(top) {
      expect top.cents.is_near(0.0, 3.0) and (top.level / full).is_near(1.0, 0.03)
    }
  }

  expect readings.all(it => it.cents < 0.5 and it.level < 1.01 * full)
  _ = record(edit reeds, steady, blocks_in(250ms))
  expect is_steady(track(record(edit reeds, steady, blocks_in(300ms)), d5), full)
}

test "a bent note pulses from where it's held, and so does a cupped one, which stays muffled" {
  bent = Playing { lips: Mouth { first: 3, last: 3 }, breath: :draw, pull: 100 }
  expect dips_by(track(without_and_with(bent, 450ms).1, 466.16), 30.0)

  open = Playing { lips: Mouth { first: 8, last: 8 }, breath: :blow }
  cupped = without_and_with(Playing { ..open, is_cupped: true }, 450ms).1
  expect dips_by(track(cupped, 1318.51), 30.0)
  open_overtone = track(without_and_with(open, 450ms).1, 3.0 * 1318.51)
  for i, reading in track(cupped, 3.0 * 1318.51) {
    expect reading.level < 0.25 * open_overtone[i].level
  }
}

test "a chord's holes pulse together" {
  chord = without_and_with(Playing { ..steady, lips: Mouth { first: 1, last: 3 } }, 450ms).1
  for hertz in [293.66, 392.0, 493.88] { expect dips_by(track(chord, hertz), 30.0) }
}

// A reed's whole sound at the bottom of its first pulse, and at the top after it, as shares of its
// steady loudness.
fn loudness_shares(before: [F64], pulsing: [F64]) -> (F64, F64) {
  (
    loudness(pulsing[4600..6100]) / loudness(before),
    loudness(pulsing[9600..11100]) / loudness(before),
  )
}

test "every reed pulses in loudness, cupped or not, but a hole's lower reed never goes flat" {
  set_time_limit(120s)
  (number, breath, is_cupped) = (each(1..=10), each(Breath.blow, Breath.draw), each(false, true))
  playing = Playing { lips: Mouth { first: number, last: number }, breath, is_cupped }
  (before, pulsing) = without_and_with(playing, 250ms)
  (bottom, top) = loudness_shares(before, pulsing)
  expect bottom.is_near(0.7, 0.05) and top.is_near(1.0, 0.05)

  is_lower = (breath == :blow) == (number <= 6)
  hertz = plain.hertz(plain.pitch(Harp {}, number, breath, 0))
  expect dips_by(track(pulsing, hertz), if is_lower { 0.0 } else { 30.0 })
}

test "the deepest bend has the whole dip, and reeds in unison have none" {
  expect dips_by(track(without_and_with(Playing { ..steady, pull: 900 }, 250ms).1, 538.58), 30.0)
  unison = Harp { blow: [0, 0, 0, 2, 0, 0, 0, 0, 0, 0] }
  for breath in [Breath.blow, :draw] {
    expect dips_by(track(without_and_with(Playing { ..steady, breath }, 250ms, unison).1, d5), 0.0)
  }
}

test "in any tuning, a note dips from the pitch that a plain harmonica gives it" (
  tuned: Harp,
  number: HoleNumber,
  breath: Breath,
  pull: Cents,
) {
  set_time_limit(120s)
  playing = Playing { lips: Mouth { first: number, last: number }, breath, pull }
  hertz = plain.hertz(plain.pitch(tuned, number, breath, pull))
  readings = track(without_and_with(playing, 250ms, tuned).1, hertz)
  expect dips_by(readings, F64(plain.dip(tuned, number, breath, pull)))
}

// A click is a sudden turn in the wave. Cupped hands leave it smooth enough for a small one to
// show.
fn sharpest_turn(samples: [F64]) -> F64 {
  var sharpest = 0.0
  for i in 2..samples.size {
    sharpest = max(sharpest, (samples[i] - 2.0 * samples[i - 1] + samples[i - 2]).abs())
  }

  sharpest
}

test "wherever in a pulse it's let go or pressed again, there's no click, and it soon steadies" {
  set_time_limit(120s)
  cupped = Playing { ..steady, is_cupped: true }
  var reeds = Reeds(rate)
  _ = record(edit reeds, cupped, blocks_in(600ms))
  before = record(edit reeds, cupped, blocks_in(100ms))
  var heard = copy before
  for (has_vibrato, time) in [
    (true, each(1..=21) * 10ms),
    (false, 30ms),
    (true, 20ms),
    (false, 200ms),
  ] {
    heard.append(record(edit reeds, Playing { ..cupped, has_vibrato }, blocks_in(time)))
  }

  expect sharpest_turn(heard) < 1.1 * sharpest_turn(before)
  readings = track(heard, d5)
  for i in 1..readings.size {
    expect (readings[i].cents - readings[i - 1].cents).abs() < 6.0
  }

  expect is_steady(track(record(edit reeds, cupped, blocks_in(220ms)), d5), readings[0].level)
}

test "it's silent without a breath, and leaves nothing of itself in a later note" {
  var reeds = Reeds(rate)
  alone = Playing { ..throbbing, breath: none }
  expect loudness(record(edit reeds, alone, blocks_in(100ms))) == 0.0
  _ = record(edit reeds, throbbing, blocks_in(100ms))
  _ = record(edit reeds, alone, blocks_in(25ms))
  later = track(record(edit reeds, steady, blocks_in(300ms)), d5)
  expect is_steady(later[4..], later[later.size - 1].level)
}

test "it keeps its time through a change of hole or of breath" {
  var reeds = Reeds(rate)
  var heard = record(edit reeds, throbbing, blocks_in(100ms))
  blowing = Playing { ..throbbing, lips: Mouth { first: 8, last: 8 }, breath: :blow }
  heard.append(record(edit reeds, blowing, blocks_in(450ms)))

  // The second and third pulses have their bottoms at 312 and 521 ms.
  expect bottoms(track(heard, 1318.51)).filter(i => i > 20) == [29, 49]
}

test "it pulses 4.8 times a second at any sample rate" {
  device = each(8000.0, 44100.0, 96000.0)
  var vibrato = Vibrato(), dips = 0
  for _ in 0..(10.0 * device / 128.0).to_int_clamped(0, 10_000) {
    was_high = vibrato.dip() < 15
    vibrato.advance(true, 128.0 / device)
    if was_high and vibrato.dip() >= 15 { dips += 1 }
  }

  expect dips == 48
}
