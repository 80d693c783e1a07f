// The chart of every note that a harmonica can play. Each hole has a ladder, with its higher reed
// on the top rung, its lower reed on the bottom one, and its bends in between.
import ./harp { Harp, HoleNumber, hole_count }
import ./hole { Breath }
import ./mouth { Tone }
import ./notes { Note, semitone }

// One way to play a note. `bend` is in semitones, and is 0 for a reed's own note.
pub data Rung { hole: HoleNumber, breath: Breath, bend: Note = 0, note: Note }

pub fn Rung.is_bend(self) -> Bool { @bend > 0 }

// A rung in harmonica tablature, where a minus is a draw and each tick is a semitone of bend.
pub fn Rung.tab(self) -> Text {
  ticks = if @bend <= 3 { "′".repeat(@bend) } else { "↓{@bend}" }
  "{if @breath == :draw { "−" } else { "" }}{@hole}{ticks}"
}

pub fn Rung.is_sounding(self, tones: [Tone]) -> Bool {
  tones.any(tone => {
    tone.hole == @hole and tone.breath == @breath and notes.heard_as(tone.pitch) == @note
  })
}

pub fn ladder(harp: Harp, number: HoleNumber) -> List<Rung> {
  spec reeds = harp.hole(number)

  // The bends are exactly the semitones that lie strictly between the two reeds.
  claim every note in 0..=127 {
    result.any(rung => rung.is_bend() and rung.note == note)
      == (reeds.blow < note < reeds.draw or reeds.draw < note < reeds.blow)
  }

  // Playing a rung as the chart says gives the note that's written on it.
  claim every rung in result {
    rung.hole == number and reeds.pitch(rung.breath, rung.bend * semitone) == rung.note * semitone
  }

  // No note is listed twice, unless the reeds are in unison.
  claim result.size == max((reeds.blow - reeds.draw).abs() + 1, 2)
  claim result[0].note == max(reeds.blow, reeds.draw)
  claim result[result.size - 1].note == min(reeds.blow, reeds.draw)

  both = harp.hole(number)
  (higher, lower) = (both.higher_breath(), both.higher_breath().opposite())
  var rungs: List<Rung> = [Rung { hole: number, breath: higher, note: both.reed(higher) }]
  for i, note in both.bends() {
    rungs.push(Rung { hole: number, breath: higher, bend: i + 1, note })
  }

  rungs.push(Rung { hole: number, breath: lower, note: both.reed(lower) })
  rungs
}

// Whether a note is one of some hole's reeds, or lies between them.
pub spec fn spans(harp: Harp, note: Int) -> Bool {
  any number in 1..=10 {
    harp.hole(number).blow <= note <= harp.hole(number).draw
      or harp.hole(number).draw <= note <= harp.hole(number).blow
  }
}

// The way to play a note that takes the least bending, and then the one on the lowest hole.
pub fn way_to_play(harp: Harp, note: Note) -> Rung? {
  claim (result is not none) == spans(harp, note)
  claim if result is some(rung) {
    rung.note == note and harp.hole(rung.hole).pitch(rung.breath, rung.bend * 100) == note * 100
  }

  var best: Rung? = none
  for number in 1..=hole_count {
    rung = ladder(harp, number).first_where(it => it.note == note) else continue
    if best is none or rung.bend < (best?.bend else 0) { best = rung }
  }

  best
}

// The number of rungs on the longest ladder.
pub fn height(harp: Harp) -> Int {
  var longest = 0
  for number in 1..=hole_count { longest = max(longest, ladder(harp, number).size) }

  longest
}

// How far down its hole's ladder a tone is, in hundredths of a rung.
pub fn depth(harp: Harp, tone: Tone) -> Int {
  rungs = ladder(harp, tone.hole)
  if tone.breath == rungs[0].breath {
    rungs[0].note * semitone - tone.pitch
  } else {
    (rungs.size - 1) * semitone
  }
}

test "a ladder runs from the higher reed down to the lower one" {
  expect ladder(Harp {}, 10) == [
    Rung { hole: 10, breath: :blow, note: 96 },
    Rung { hole: 10, breath: :blow, bend: 1, note: 95 },
    Rung { hole: 10, breath: :blow, bend: 2, note: 94 },
    Rung { hole: 10, breath: :draw, note: 93 },
  ]
  expect height(Harp {}) == 5
}

test "a note is played on a reed if there's one for it" {
  expect [67, 69, 84, 94].map(note => way_to_play(Harp {}, note)?.tab() else "")
    == ["−2", "−3′′", "7", "10′′"]
  expect way_to_play(Harp { blow: [0, 0, 0, -3, 0, 0, 0, 0, 0, 0] }, 69)?.tab() == "4"
  expect way_to_play(Harp { blow: [0, 0, -2, 0, 0, 0, 0, 0, 0, 0] }, 68)?.tab() == "−3′′′"
  expect way_to_play(Harp { blow: [-4, 0, 0, 0, 0, 0, 0, 0, 0, 0] }, 57)?.tab() == "−1↓5"
  expect way_to_play(Harp {}, 63) is none
}
