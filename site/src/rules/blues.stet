// The blues scale, and how much of it a harmonica can reach.
import ./chart { Rung }
import ./harp { Harp }
import ./notes { Note }
import ./playing { Playing }

// The key of the blues, in semitones above C.
pub type Root = Int where 0 <= it < 12

// Most blues on a C harmonica is played in G, which players call cross harp.
pub const cross_harp: Root = 7

// The lowest and highest notes that the factory gives a harmonica.
const lowest = 60
const highest = 96

// The scale is the root, the flat third, the fourth, the flat fifth, the fifth and the flat
// seventh.
pub fn is_blue(note: Note, root: Root) -> Bool {
  claim result == [0, 3, 5, 6, 7, 10].any(interval => (note - root - interval).floor_mod(12) == 0)

  (note + 12 - root) % 12 is 0 | 3 | 5 | 6 | 7 | 10
}

pub data BluesNote { key note: Note, way: Rung?, factory_has_it: Bool }

pub fn BluesNote.is_gained(self) -> Bool { @way is not none and not @factory_has_it }

pub fn BluesNote.is_lost(self) -> Bool { @way is none and @factory_has_it }

// The blues notes in a harmonica's three octaves, and any beyond them that retuning has reached.
pub fn survey(harp: Harp, root: Root) -> List<BluesNote> {
  claim every note in 0..=127 {
    result.any(found => found.note == note)
      == (is_blue(note, root) and (60 <= note <= 96 or chart.spans(harp, note)))
  }

  claim every found in result { (found.way is not none) == chart.spans(harp, found.note) }
  claim every found in result { found.factory_has_it == chart.spans(Harp {}, found.note) }

  // The notes go upward, so none is counted twice.
  claim every i in 1..result.size { result[i - 1].note < result[i].note }

  // The way that's shown for a note plays it, and no other way takes less bending.
  claim every found in result {
    if found.way is some(rung) {
      chart.plays(harp, rung, found.note) and chart.bends_least(harp, rung, 10)
    }
  }

  // A blues note is gained when it's in reach and wasn't at the factory, and lost the other way
  // round.
  claim every note in 0..=127 {
    result.any(found => found.note == note and found.is_gained())
      == (is_blue(note, root) and chart.spans(harp, note) and not chart.spans(Harp {}, note))
  }

  claim every note in 0..=127 {
    result.any(found => found.note == note and found.is_lost())
      == (is_blue(note, root) and chart.spans(Harp {}, note) and not chart.spans(harp, note))
  }

  var found = List<BluesNote>()
  for note in 0..=127 {
    invariant every other in 0..=127 {
      found.any(it => it.note == other)
        == (other < note
          and is_blue(other, root)
          and (60 <= other <= 96 or chart.spans(harp, other)))
    }

    if not is_blue(note, root) { continue }
    way = chart.way_to_play(harp, note)
    if lowest <= note <= highest or way is not none {
      factory_has_it = chart.way_to_play(Harp {}, note) is not none
      found.push(BluesNote { note, way, factory_has_it })
    }
  }

  found
}

// The harm would be to call a note missing or lost when a player can play it.
pub proof fn missing_notes_cannot_be_played(harp: Harp, root: Root, playing: Playing) {
  claim every found in survey(harp, root) {
    every tone in playing.tones(harp) {
      found.way is not none or (tone.pitch - found.note * 100).abs() > 30
    }
  }
}

test "the blues in G is G, B flat, C, D flat, D and F" {
  octave = List.filled_by(12, i => 67 + i).filter(note => is_blue(note, cross_harp))
  expect octave.map(note => notes.letter(note)).join(" ") == "G B♭ C D♭ D F"
}

test "the factory's tuning lacks just two of them" {
  missing = survey(Harp {}, cross_harp).filter(found => found.way is none)
  expect missing.map(found => notes.name(found.note)) == ["B♭5", "D♭6"]
}
