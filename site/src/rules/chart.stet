// The chart of every note that a harmonica can play. Each hole has a ladder, with its higher reed
// on the top rung, its lower reed on the bottom one, and its bends in between.
import ./harp { Harp, HoleNumber, hole_count }
import ./hole { Breath, Hole }
import ./mouth { Tone }
import ./notes { Note, semitone }

// One way to play a note. `bend` is in semitones, and is 0 for a reed's own note.
pub data Rung { hole: HoleNumber, breath: Breath, bend: Note = 0, note: Note }

pub fn Rung.is_bend(self) -> Bool { @bend > 0 }

// A rung in harmonica tablature, where a minus is a draw and each tick is a semitone of bend.
pub fn Rung.tab(self) -> Text {
  ticks = if @bend <= 3 { "′".repeat(@bend) } else { "↓{@bend}" }
  "{if @breath == :draw { "−" } else { "" }}{@hole}{ticks}"
}

pub fn Rung.is_sounding(self, tones: [Tone]) -> Bool {
  tones.any(tone => {
    tone.hole == @hole and tone.breath == @breath and notes.heard_as(tone.pitch) == @note
  })
}

pub fn ladder(harp: Harp, number: HoleNumber) -> List<Rung> {
  spec reeds = harp.hole(number)

  // The bends are exactly the semitones that lie strictly between the two reeds.
  claim every note in 0..=127 {
    result.any(rung => rung.is_bend() and rung.note == note)
      == (reeds.blow < note < reeds.draw or reeds.draw < note < reeds.blow)
  }

  // Playing a rung as the chart says gives the note that's written on it.
  claim every rung in result {
    rung.hole == number and reeds.pitch(rung.breath, rung.bend * semitone) == rung.note * semitone
  }

  // No note is listed twice, unless the reeds are in unison.
  claim result.size == max((reeds.blow - reeds.draw).abs() + 1, 2)
  claim result[0].note == max(reeds.blow, reeds.draw)
  claim result[result.size - 1].note == min(reeds.blow, reeds.draw)

  // Each rung is a semitone below the last, and all but the bottom one are on the higher reed.
  claim every i in 0..result.size - 1 {
    result[i].bend == i
      and result[i].note == result[0].note - i
      and result[i].breath == result[0].breath
  }

  claim result[result.size - 1].bend == 0 and result[result.size - 1].breath != result[0].breath

  both = harp.hole(number)
  (higher, lower) = (both.higher_breath(), both.higher_breath().opposite())
  var rungs: List<Rung> = [Rung { hole: number, breath: higher, note: both.reed(higher) }]
  for i, note in both.bends() {
    rungs.push(Rung { hole: number, breath: higher, bend: i + 1, note })
  }

  rungs.push(Rung { hole: number, breath: lower, note: both.reed(lower) })
  rungs
}

// Whether a note is one of some hole's reeds, or lies between them.
pub spec fn spans(harp: Harp, note: Int) -> Bool {
  any number in 1..=10 {
    harp.hole(number).blow <= note <= harp.hole(number).draw
      or harp.hole(number).draw <= note <= harp.hole(number).blow
  }
}

// How many semitones a hole has to be bent by to play a note, or none if it can't play it.
spec fn bend_needed(reeds: Hole, note: Note) -> Int? {
  (low, high) = (min(reeds.blow, reeds.draw), max(reeds.blow, reeds.draw))
  if note == low { 0 } else if low < note <= high { high - note } else { none }
}

// Whether doing as a rung says sounds a note, exactly in tune.
pub spec fn plays(harp: Harp, rung: Rung, note: Note) -> Bool {
  rung.note == note and harp.hole(rung.hole).pitch(rung.breath, rung.bend * 100) == note * 100
}

// Whether no hole, up to the `last`, plays a rung's note with less bending.
pub spec fn bends_least(harp: Harp, rung: Rung, last: Int) -> Bool {
  every number in 1..=min(last, 10) {
    if bend_needed(harp.hole(number), rung.note) is some(bend) { rung.bend <= bend }
  }
}

// Whether no lower hole plays a rung's note with as little bending.
pub spec fn is_lowest(harp: Harp, rung: Rung) -> Bool {
  every number in 1..rung.hole { bend_needed(harp.hole(number), rung.note) != rung.bend }
}

// The way to play a note that takes the least bending, and then the one on the lowest hole.
pub fn way_to_play(harp: Harp, note: Note) -> Rung? {
  claim (result is not none) == spans(harp, note)
  claim if result is some(rung) { plays(harp, rung, note) and bends_least(harp, rung, 10) }
  claim if result is some(rung) { is_lowest(harp, rung) }

  var best: Rung? = none
  for number in 1..=hole_count {
    invariant if best is some(rung) {
      spans(harp, note)
        and plays(harp, rung, note)
        and bends_least(harp, rung, number - 1)
        and is_lowest(harp, rung)
    } else {
      every earlier in 1..number { bend_needed(harp.hole(earlier), note) is none }
    }

    rung = rung_for(harp, number, note) else continue
    if best is none or rung.bend < (best?.bend else 0) { best = rung }
  }

  best
}

fn rung_for(harp: Harp, number: HoleNumber, note: Note) -> Rung? {
  claim result?.bend == bend_needed(harp.hole(number), note)
  claim if result is some(rung) { plays(harp, rung, note) and rung.hole == number }

  ladder(harp, number).first_where(rung => rung.note == note)
}

// The number of rungs on the longest ladder.
pub fn most_rungs(harp: Harp) -> Int {
  claim every number in 1..=10 { ladder(harp, number).size <= result }
  claim any number in 1..=10 { ladder(harp, number).size == result }

  var longest = 0
  for number in 1..=hole_count { longest = max(longest, ladder(harp, number).size) }

  longest
}

// How far down its hole's ladder a tone is, in hundredths of a rung.
pub fn depth(harp: Harp, tone: Tone) -> Int {
  rungs = ladder(harp, tone.hole)
  if tone.breath == rungs[0].breath {
    rungs[0].note * semitone - tone.pitch
  } else {
    (rungs.size - 1) * semitone
  }
}

test "a ladder runs from the higher reed down to the lower one" {
  expect ladder(Harp {}, 10) == [
    Rung { hole: 10, breath: :blow, note: 96 },
    Rung { hole: 10, breath: :blow, bend: 1, note: 95 },
    Rung { hole: 10, breath: :blow, bend: 2, note: 94 },
    Rung { hole: 10, breath: :draw, note: 93 },
  ]
  expect most_rungs(Harp {}) == 5
}

test "a note is played on a reed if there's one for it" {
  expect [67, 69, 84, 94].map(note => way_to_play(Harp {}, note)?.tab() else "")
    == ["−2", "−3′′", "7", "10′′"]
  expect way_to_play(Harp { blow: [0, 0, 0, -3, 0, 0, 0, 0, 0, 0] }, 69)?.tab() == "4"
  expect way_to_play(Harp { blow: [0, 0, -2, 0, 0, 0, 0, 0, 0, 0] }, 68)?.tab() == "−3′′′"
  expect way_to_play(Harp { blow: [-4, 0, 0, 0, 0, 0, 0, 0, 0, 0] }, 57)?.tab() == "−1↓5"
  expect way_to_play(Harp {}, 63) is none
}
