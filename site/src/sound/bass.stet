// Someone in the next compartment, who plucks a twelve-bar blues on a bass.
import ../rules/beat { ticks_a_beat }
import ../rules/blues { Root }
import ../rules/notes { semitone }
import ./filter { Filter }
import ./shuffle { ChorusPlace, bars_a_chorus, ticks_a_bar }

// Each bar's chord, in semitones above the root.
const chords: [Int; bars_a_chorus] = [0, 0, 0, 0, 5, 5, 0, 0, 7, 5, 0, 7]

// Each beat's note, in semitones above the chord. It has no third, so it suits major and minor.
const figure = [0, 12, 10, 7]

const low_e = 40

// Each note is plucked twice, long and then short, so the tick in the middle of a beat has none.
fn note_at(place: ChorusPlace, root: Root) -> Int? {
  if place % ticks_a_beat == 1 { return none }
  chord = root + chords[place / ticks_a_bar]
  low_e + (chord - low_e).floor_mod(12) + figure[place % ticks_a_bar / ticks_a_beat]
}

pub type Bass {
  rate: F64,
  wall: Filter,
  phase: F64 = 0.0,
  step: F64 = 0.0,
  energy: F64 = 0.0,
  level: F64 = 0.0,
}

pub fn Bass.new(rate: F64) -> Bass { Bass { rate, wall: Filter(420.0, 0.8, rate) } }

pub fn Bass.play_at(edit self, place: ChorusPlace, root: Root) {
  note = note_at(place, root) else return
  @step = notes.hertz(note * semitone) / @rate
  @energy = if place % ticks_a_beat == 0 { 1.0 } else { 0.7 }
}

// The string is a sawtooth, and the wall takes its edge off.
pub fn Bass.next(edit self) -> F64 {
  @phase += @step
  if @phase >= 1.0 { @phase -= 1.0 }
  @energy = max(@energy * (1.0 - 5.0 / @rate), 1e-9)
  @level += (@energy - @level) * 250.0 / @rate
  @wall.feed(@level * (2.0 * @phase - 1.0))
  0.22 * @wall.low
}

test "the bass plays the twelve bars in the key that's chosen" {
  bars = List.filled_by(12, bar => notes.letter(note_at(bar * 12, 7) else 0))
  expect bars.join(" ") == "G G G G C C G G D C G D"
  expect [0, 1, 2, 3, 6, 9].map(place => note_at(place, 0) else 0) == [48, 0, 48, 60, 58, 55]
}
