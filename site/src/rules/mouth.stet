// Which holes the mouth covers, and what they sound.
import ./harp { Harp, HoleNumber, hole_count }
import ./hole { Breath, Pull }

pub const max_width = 4

// How many holes the lips are open over.
pub type Width = Int where 1 <= it <= max_width

// A place along the harmonica is counted in hundredths of a hole, from the low end.
pub const hole_span = 100
pub type Place = Int where 0 <= it < hole_count * hole_span

pub fn hole_at(place: Place) -> HoleNumber { place / hole_span + 1 }

pub fn middle_of(hole: HoleNumber) -> Place {
  claim hole_at(result) == hole

  (hole - 1) * hole_span + hole_span / 2
}

// A mouth is one run of holes, so there's no way to write one that skips a hole.
pub data Mouth { first: HoleNumber, last: HoleNumber } where 0 <= last - first < max_width

pub fn Mouth.width(self) -> Width { @last - @first + 1 }

pub fn Mouth.covers(self, hole: Int) -> Bool { @first <= hole <= @last }

// Its holes as tab writes them, as in "8910".
pub fn Mouth.digits(self) -> Text { List.filled_by(@width(), i => "{@first + i}").join("") }

// The mouth that's as nearly centered on a place as the ends of the harmonica allow.
pub fn Mouth.around(place: Place, width: Width) -> Mouth {
  claim result.width() == width and result.covers(hole_at(place))
  claim result.last - result.first + 1 == width and result.first <= place / 100 + 1 <= result.last

  // It's within half a hole of centered, unless an end stops it.
  spec middle = 50 * (result.first - 1 + result.last)
  claim (middle <= place + 50 or result.first == 1) and (middle >= place - 50 or result.last == 10)

  left_edge = place - width * hole_span / 2
  holes_before = (left_edge + hole_span / 2).floor_div(hole_span).clamp(0, hole_count - width)
  Mouth { first: holes_before + 1, last: holes_before + width }
}

// One reed that's sounding, at a pitch in cents.
pub data Tone { hole: HoleNumber, breath: Breath, pitch: Int }

// What the harmonica sounds. The screen, the lessons and Record go by this. The synthesizer glides
// from one pitch to the next, so Mixer.fill claims the same rules of it.
pub fn tones(harp: Harp, mouth: Mouth, breath: Breath?, pull: Pull) -> List<Tone> {
  // With no breath there's silence, and with one, each hole under the mouth sounds once.
  claim result.size == (if breath is none { 0 } else { mouth.last - mouth.first + 1 })
  claim every i, tone in result { tone.hole == mouth.first + i and tone.breath == breath }
  claim every tone in result { tone.pitch == harp.hole(tone.hole).pitch(tone.breath, pull) }

  // These are the harms: a hole outside the mouth, mixed breaths, or a bend that goes too far.
  claim every tone in result { mouth.first <= tone.hole <= mouth.last }
  claim every a in result {
    every b in result { a.breath == b.breath }
  }

  claim every tone in result {
    tone.pitch >= 100 * min(harp.hole(tone.hole).blow, harp.hole(tone.hole).draw)
  }

  direction = breath else return []
  var sounding = List<Tone>()
  for hole in mouth.first..=mouth.last {
    sounding.push(Tone { hole, breath: direction, pitch: harp.hole(hole).pitch(direction, pull) })
  }

  sounding
}
