// A ten-hole harmonica in C, any of whose twenty reeds can be retuned.
import json { Json }
import ./hole { Breath, Hole }
import ./notes { Note }

pub const hole_count = 10

// A reed can be filed or weighted by this many semitones before it's ruined.
pub const max_shift = 4

// The holes are numbered from the low end, as they are on the cover.
pub type HoleNumber = Int where 1 <= it <= hole_count

// How far a reed is from where the factory left it, in semitones.
pub type Shift = Int where -max_shift <= it <= max_shift

pub data Reed { hole: HoleNumber, breath: Breath }

// Richter tuning, which nearly every ten-hole harmonica is sold in.
const factory_blow: [Note; hole_count] = [60, 64, 67, 72, 76, 79, 84, 88, 91, 96]
const factory_draw: [Note; hole_count] = [62, 67, 71, 74, 77, 81, 83, 86, 89, 93]

// `Harp {}` is a harmonica as it comes from the factory.
pub data Harp {
  blow: [Shift; hole_count] = [0; hole_count],
  draw: [Shift; hole_count] = [0; hole_count],
}

pub Harp is Json

pub fn Harp.hole(self, number: HoleNumber) -> Hole {
  i = number - 1
  Hole { blow: factory_blow[i] + @blow[i], draw: factory_draw[i] + @draw[i] }
}

pub fn Harp.note(self, reed: Reed) -> Note { @hole(reed.hole).reed(reed.breath) }

pub fn Harp.shift(self, reed: Reed) -> Shift {
  claim result == @note(reed) - Harp {}.note(reed)

  match reed.breath {
    :blow => @blow[reed.hole - 1]
    :draw => @draw[reed.hole - 1]
  }
}

pub fn Harp.can_retune(self, reed: Reed, semitones: Shift) -> Bool {
  (@shift(reed) + semitones).abs() <= max_shift
}

// Moves one reed, unless that would take it past its limit.
pub fn Harp.retune(edit self, reed: Reed, semitones: Shift) {
  spec wanted = old @note(reed) + semitones
  claim if (wanted - Harp {}.note(reed)).abs() <= 4 {
    @note(reed) == wanted
  } else {
    identical(self, old self)
  }

  claim every other: Reed { other == reed or @note(other) == old @note(other) }

  if not @can_retune(reed, semitones) { return }
  match reed.breath {
    :blow => @blow[reed.hole - 1] += semitones
    :draw => @draw[reed.hole - 1] += semitones
  }
}
