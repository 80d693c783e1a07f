// A plain harmonica for the tests to compare with. It's written from SPEC.md and README.md, and
// calls nothing in rules/, so that a slip there can't change it too.
import ./rules/harp { Harp }
import ./rules/hole { Breath }

const richter_blow = [60, 64, 67, 72, 76, 79, 84, 88, 91, 96]
const richter_draw = [62, 67, 71, 74, 77, 81, 83, 86, 89, 93]

pub fn reed(tuned: Harp, number: Int, breath: Breath) -> Int {
  match breath {
    :blow => richter_blow[number - 1] + tuned.blow[number - 1]
    :draw => richter_draw[number - 1] + tuned.draw[number - 1]
  }
}

// The pitch comes down a cent at a time, until it's a quarter tone above the lower reed.
pub fn pitch(tuned: Harp, number: Int, breath: Breath, pull: Int) -> Int {
  lower = 100 * min(reed(tuned, number, :blow), reed(tuned, number, :draw))
  var cents = 100 * reed(tuned, number, breath)
  for _ in 0..pull {
    if cents > lower + 50 { cents -= 1 }
  }

  cents
}

// A vibrato takes it down by 30 cents more, but never past the lower reed.
pub fn dip(tuned: Harp, number: Int, breath: Breath, pull: Int) -> Int {
  lower = 100 * min(reed(tuned, number, :blow), reed(tuned, number, :draw))
  min(30, pitch(tuned, number, breath, pull) - lower)
}

pub fn hertz(cents: Int) -> F64 { 261.6256 * (F64(cents - 6000) / 1200.0).exp2() }

pub fn name(note: Int) -> Text {
  "{"C D♭ D E♭ E F F♯ G A♭ A B♭ B".words().list()[note % 12]}{note / 12 - 1}"
}

// A hole's ladder, as the chart words it.
pub fn ladder(tuned: Harp, number: Int) -> List<Text> {
  (blow, draw) = (reed(tuned, number, :blow), reed(tuned, number, :draw))
  var rungs = List<Text>()
  for note in reverse 0..=127 {
    if note == draw { rungs.push("draw {name(note)}") }
    if note == blow { rungs.push("blow {name(note)}") }
    if blow < note < draw or draw < note < blow { rungs.push("bend {name(note)}") }
  }

  rungs
}

pub fn reaches(tuned: Harp, note: Int) -> Bool {
  for number in 1..=10 {
    (blow, draw) = (reed(tuned, number, :blow), reed(tuned, number, :draw))
    if min(blow, draw) <= note <= max(blow, draw) { return true }
  }

  false
}

pub fn blues_notes(root: Int) -> List<Int> {
  List
    .filled_by(9, octave => root + 12 * octave)
    .flat_map(tonic => { [0, 3, 5, 6, 7, 10].map(interval => tonic + interval) })
}
