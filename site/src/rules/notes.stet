// Notes, and the finer pitches that a bend slides through on its way between them.

// A note is a MIDI number, so 60 is middle C and each step is a semitone.
pub type Note = Int where 0 <= it <= 127

// A pitch is counted in cents on the same scale, so middle C is 6000.
pub const semitone = 100

// A pitch that's this close to a note, in cents, is heard as that note.
const leeway = 30

// Harmonica charts spell every black key as a flat, apart from F sharp.
const letters: [Str; 12] = ["C", "D♭", "D", "E♭", "E", "F", "F♯", "G", "A♭", "A", "B♭", "B"]

pub fn letter(note: Note) -> Str { letters[note % 12] }

pub fn octave(note: Note) -> Int { note / 12 - 1 }

pub fn name(note: Note) -> Text { "{letter(note)}{octave(note)}" }

// The note that a pitch is heard as, or none if it lies in the crack between two.
pub fn heard_as(pitch: Int) -> Note? {
  claim every note in 0..=127 {
    (result == note) == ((pitch - note * semitone).abs() <= leeway)
  }

  if not (-leeway <= pitch <= 127 * semitone + leeway) { return none }
  nearest = (pitch + leeway) / semitone
  if pitch - nearest * semitone <= leeway { nearest } else { none }
}

pub fn hertz(pitch: Int) -> F64 { 440.0 * (F64(pitch - 69 * semitone) / 1200.0).exp2() }

expect [59, 60, 66, 70, 96].map(note => name(note)) == ["B3", "C4", "F♯4", "B♭4", "C7"]
expect heard_as(6030) == 60 and heard_as(6070) == 61 and heard_as(6050) is none
expect hertz(6900) == 440.0 and hertz(6000).is_near(261.63, 0.01)
