// Words for what the harmonica is sounding.
import ./harp { Harp }
import ./hole { Breath }
import ./mouth { Mouth, Tone }
import ./notes { semitone }

// For example, "draw 4" or "blow 1–3".
pub fn place(breath: Breath, lips: Mouth) -> Text {
  "{breath.name} {lips.first}{if lips.width() > 1 { "–{lips.last}" } else { "" }}"
}

// A pitch that's between two notes is named by both of them.
pub fn pitches(tones: [Tone]) -> Text {
  names = tones.map(tone => match notes.heard_as(tone.pitch) {
    some(note) => notes.name(note)
    none => "{notes.name(tone.pitch / semitone + 1)}~{notes.name(tone.pitch / semitone)}"
  })

  names.join(" ")
}

// How far the most bent of the tones is bent, or none if none of them is.
pub fn bend(harp: Harp, tones: [Tone]) -> Text? {
  tone = try tones.max_by(it => cents_bent(harp, it))
  cents = cents_bent(harp, tone)
  if cents == 0 { return none }
  if tone.pitch == harp.hole(tone.hole).pitch(tone.breath, 127 * semitone) {
    return "bent as far as it goes"
  }

  if cents % semitone == 0 {
    "bent {(cents / semitone).with_noun("semitone")}"
  } else {
    "bent {cents} cents"
  }
}

fn cents_bent(harp: Harp, tone: Tone) -> Int {
  harp.hole(tone.hole).reed(tone.breath) * semitone - tone.pitch
}
