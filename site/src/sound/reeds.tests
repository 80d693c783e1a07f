import ../plain
import ../rules/hole { Breath }
import ../rules/mouth { Mouth }
import ../rules/step
import ../rules/tablature
import ./listening { has_note, loudness, rate, record, strays, strength, strongest, track }

fn held(playing: Playing, tuned: Harp = Harp {}) -> List<F64> {
  var reeds = Reeds(rate)
  _ = record(edit reeds, playing, 100, tuned)
  record(edit reeds, playing, 40, tuned)
}

fn on(hole: harp.HoleNumber, breath: Breath?, pull: Int = 0) -> Playing {
  Playing { lips: Mouth { first: hole, last: hole }, breath, pull }
}

test "a reed sounds at its concert pitch, and at its new one once it's retuned" {
  expect strongest(held(on(6, :draw)), 840, 920) == 880
  expect strongest(held(on(6, :blow)), 750, 820) == 784
  var tuned = Harp {}
  tuned.retune(harp.Reed { hole: 6, breath: :draw }, 1)
  expect strongest(held(on(6, :draw), tuned: tuned), 870, 950) == 932
}

test "a bend is in tune, and the hardest pull stays above the lower reed's 392 Hz" {
  expect strongest(held(on(3, :draw, pull: 200)), 350, 500) == 440
  expect strongest(held(on(3, :draw, pull: 1200)), 300, 500) == 403
}

test "a chord has the notes of its own holes, and not of their neighbors or the other breath" {
  chord = held(Playing { lips: Mouth { first: 4, last: 6 }, breath: :blow })
  for hertz in [523.25, 659.26, 783.99] { expect strength(chord, hertz) > 0.05 }
  for hertz in [392.0, 587.33, 698.46, 880.0] { expect strength(chord, hertz) < 0.002 }
}

test "every hole sounds both its reeds, and bends through each semitone to the same floor" {
  set_time_limit(120s)
  (number, breath) = (each(1..=10), each(Breath.blow, Breath.draw))
  for pull in 0..=400 by 100 {
    hertz = plain.hertz(plain.pitch(Harp {}, number, breath, pull))
    expect has_note(held(on(number, breath, pull)), hertz)
  }
}

test "at the top it's the blow that bends, and it stays above the draw reed's 1760 Hz" {
  expect has_note(held(on(10, :blow, pull: 200)), 1864.66)
  expect has_note(held(on(10, :blow, pull: 1200)), 1811.57)
  expect has_note(held(on(10, :draw, pull: 200)), 1760.0)
}

test "a reed that's tuned past its partner is the one that's heard to bend" {
  crossed = Harp { blow: [0, 0, 0, 0, 4, 0, 0, 0, 0, 0] }
  expect has_note(held(on(5, :blow, pull: 100), tuned: crossed), 783.99)
  expect has_note(held(on(5, :blow, pull: 900), tuned: crossed), 718.92)
  expect has_note(held(on(5, :draw, pull: 100), tuned: crossed), 698.46)
}

test "each hole of a bent chord is heard to go only as far as its own reeds allow" {
  chord = held(Playing { lips: Mouth { first: 7, last: 10 }, breath: :blow, pull: 200 })
  expected = [1016.71, 1209.08, 1437.85, 1864.66]
  expect expected.all(hertz => has_note(chord, hertz)) and strays(chord, expected) == []
}

type QuarterTones = Int where 0 <= it <= 8

test "in any tuning, a bent chord has each of its holes' pitches and nothing else" (
  tuned: Harp,
  lips: Mouth,
  breath: Breath,
  bend: QuarterTones,
) {
  set_time_limit(120s)
  playing = Playing { lips, breath, pull: 50 * bend }
  var reeds = Reeds(rate)
  _ = record(edit reeds, playing, 15, tuned)

  // It takes this long to tell two low notes apart when they're a quarter tone from each other.
  chord = record(edit reeds, playing, 120, tuned)
  expected = List.filled_by(lips.last - lips.first + 1, i => {
    plain.hertz(plain.pitch(tuned, lips.first + i, breath, 50 * bend))
  })

  expect expected.all(hertz => has_note(chord, hertz)) and strays(chord, expected) == []
}

test "there's silence before a breath, and again soon after it" {
  var reeds = Reeds(rate)
  expect loudness(record(edit reeds, on(4, none), 10)) == 0.0
  expect loudness(record(edit reeds, on(4, :draw), 40)) > 0.1
  _ = record(edit reeds, on(4, none), 10)
  expect loudness(record(edit reeds, on(4, none), 10)) < 0.000001
}

test "a reed that the mouth leaves dies away in 18 ms" {
  var reeds = Reeds(rate)
  _ = record(edit reeds, on(4, :draw), 40)
  _ = record(edit reeds, on(8, :draw), 6)
  expect not reeds.voices[3].is_silent()
  _ = record(edit reeds, on(8, :draw), 1)
  expect reeds.voices[3].is_silent()
}

test "the old reed stops before the breath turns round" {
  var reeds = Reeds(rate)
  _ = record(edit reeds, on(4, :draw), 40)
  while not reeds.voices[3].is_silent() {
    _ = record(edit reeds, on(5, :blow), 1)
    expect reeds.voices[4].is_silent()
  }

  expect strongest(record(edit reeds, on(5, :blow), 40), 640, 710) == 659
}

test "cupped hands muffle the overtones and keep the note" {
  open = held(on(4, :draw))
  cupped = held(Playing { ..on(4, :draw), is_cupped: true })
  expect strength(cupped, 5.0 * 587.33) < 0.1 * strength(open, 5.0 * 587.33)
  expect strength(cupped, 587.33) > 0.5 * strength(open, 587.33)
}

const flattest = Harp { blow: [-4; 10], draw: [-4; 10] }
const sharpest = Harp { blow: [4; 10], draw: [4; 10] }

test "on every hole, cupping keeps at least half of the level, and muffles the high overtones" {
  set_time_limit(120s)
  (tuned, number) = (each(Harp {}, flattest, sharpest), each(1..=10))
  for breath in [Breath.blow, :draw] {
    open = held(on(number, breath), tuned)
    cupped = held(Playing { ..on(number, breath), is_cupped: true }, tuned)
    expect 0.5 * loudness(open) < loudness(cupped) < loudness(open)

    hertz = plain.hertz(plain.pitch(tuned, number, breath, 0))
    expect has_note(cupped, hertz)
    for overtone in [2.0, 3.0, 5.0, 7.0].map(n => n * hertz).filter(it => 1500.0 < it < 7000.0) {
      expect strength(cupped, overtone) < 0.25 * strength(open, overtone)
    }
  }
}

test "a cupped chord keeps each of its notes, bent or not" {
  set_time_limit(120s)
  (first, breath, pull) = (each(1..=7), each(Breath.blow, Breath.draw), each(0, 100))
  playing = Playing { lips: Mouth { first, last: first + 3 }, breath, pull }
  (open, cupped) = (held(playing), held(Playing { ..playing, is_cupped: true }))
  for number in first..=first + 3 {
    hertz = plain.hertz(plain.pitch(Harp {}, number, breath, pull))
    expect strength(cupped, hertz) > 0.5 * strength(open, hertz)
  }
}

test "cupped hands follow the mouth to the top of the harmonica, and back down" {
  var reeds = Reeds(rate)
  for number in [2, 10, 2] {
    cupped = Playing { ..on(number, :blow), is_cupped: true }
    _ = record(edit reeds, cupped, if number == 10 { 20 } else { 100 })
    (heard, alone) = (record(edit reeds, cupped, 40), held(cupped))
    expect (loudness(heard) / loudness(alone)).is_near(1.0, 0.05)
    overtone = 3.0 * plain.hertz(plain.pitch(Harp {}, number, :blow, 0))
    expect (strength(heard, overtone) / strength(alone, overtone)).is_near(1.0, 0.1)
  }
}

test "a bend that's made in the middle of a note slides down to its pitch" {
  var reeds = Reeds(rate)
  _ = record(edit reeds, on(3, :draw), 40)
  expect 445 < strongest(record(edit reeds, on(3, :draw, pull: 200), 20), 380, 520) < 490
  _ = record(edit reeds, on(3, :draw, pull: 200), 80)
  expect strongest(record(edit reeds, on(3, :draw, pull: 200), 40), 380, 520) == 440
}

test "on any hole and either breath, a bend can be made and let go in the middle of a note" (
  tuned: Harp,
  number: harp.HoleNumber,
  breath: Breath,
) {
  set_time_limit(120s)
  var reeds = Reeds(rate)
  for pull in [0, 1300, 100, 0] {
    _ = record(edit reeds, on(number, breath, pull), 100, tuned)
    hertz = plain.hertz(plain.pitch(tuned, number, breath, pull))
    expect has_note(record(edit reeds, on(number, breath, pull), 40, tuned), hertz)
  }
}

// Whether a note is within five cents from its first 50 ms to its last.
fn is_in_tune_throughout(samples: [F64], hertz: F64) -> Bool {
  readings = track(samples, hertz)
  not readings.is_empty() and readings.all(it => it.cents.is_near(0.0, 5.0) and it.level > 0.01)
}

test "a plain note starts in tune after one that was lower on its own ladder" {
  (before, after, hertz) = each(
    (on(6, :blow, pull: 200), on(8, :blow), 1318.5),
    (on(7, :draw, pull: 100), on(6, :draw), 880.0),
  )

  var reeds = Reeds(rate)
  _ = record(edit reeds, before, 100)
  expect is_in_tune_throughout(record(edit reeds, after, 60), hertz)
}

test "Show me plays each note in tune from its start, after a different bend on another hole" {
  (tab, pitches) = each(("-3''' -4:1", [415.3, 587.3]), ("-4 -3'''", [587.3, 415.3]))
  var reeds = Reeds(rate)
  for i, gesture in step.demonstration(tablature.read(tab, Harp {}), Harp {}) {
    heard = record(edit reeds, gesture.playing, gesture.length.ms() * 3 / 8)
    expect is_in_tune_throughout(heard, pitches[i])
  }
}

test "a hole that joins a chord starts in tune, while the one that was sounding glides" {
  var reeds = Reeds(rate)
  _ = record(edit reeds, on(4, :draw), 40)
  chord = record(edit reeds, Playing { ..on(4, :draw, 100), lips: Mouth { first: 3, last: 4 } }, 90)
  expect is_in_tune_throughout(chord, 466.16)
  glide = track(chord, 554.37)
  expect 40.0 < glide[0].cents < 60.0 and glide[glide.size - 1].cents.is_near(0.0, 1.0)
  for i in 1..10 { expect glide[i].cents < glide[i - 1].cents }
}

test "in any tuning, a new hole stays at a plain harmonica's pitch, even if it's still dying away" (
  tuned: Harp,
  earlier: List<Playing>,
  number: harp.HoleNumber,
  breath: Breath,
  bend: QuarterTones,
) {
  var reeds = Reeds(rate)
  for playing in earlier[..min(earlier.size, 3)] + [on(number, breath, 300), on(number, none)] {
    _ = record(edit reeds, Playing { ..playing, has_vibrato: false }, 3, tuned)
  }

  for _ in 0..12 {
    _ = record(edit reeds, on(number, breath, 50 * bend), 1, tuned)
    voice = reeds.voices[number - 1]
    expect not voice.has_air or voice.pitch == plain.pitch(tuned, number, breath, 50 * bend)
  }

  expect reeds.voices[number - 1].has_air
}
