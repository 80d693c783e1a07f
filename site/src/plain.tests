// A plain harmonica for the tests to compare with. It's written from SPEC.md and README.md, and
// calls nothing in rules/, so that a slip there can't change it too.
import ./rules/harp { Harp }
import ./rules/hole { Breath }

const richter_blow = [60, 64, 67, 72, 76, 79, 84, 88, 91, 96]
const richter_draw = [62, 67, 71, 74, 77, 81, 83, 86, 89, 93]

pub fn reed(tuned: Harp, number: Int, breath: Breath) -> Int {
  match breath {
    :blow => richter_blow[number - 1] + tuned.blow[number - 1]
    :draw => richter_draw[number - 1] + tuned.draw[number - 1]
  }
}

// The pitch comes down a cent at a time, until it's a quarter tone above the lower reed.
pub fn pitch(tuned: Harp, number: Int, breath: Breath, pull: Int) -> Int {
  lower = 100 * min(reed(tuned, number, :blow), reed(tuned, number, :draw))
  var cents = 100 * reed(tuned, number, breath)
  for _ in 0..pull {
    if cents > lower + 50 { cents -= 1 }
  }

  cents
}

pub fn hertz(cents: Int) -> F64 { 261.6256 * (F64(cents - 6000) / 1200.0).exp2() }
