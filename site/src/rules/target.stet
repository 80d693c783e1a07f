// One thing that a lesson or a riff asks the player to play.
import ./caption
import ./chart { Rung }
import ./harp { Harp }
import ./hole { Breath }
import ./mouth { Mouth }
import ./notes { Note, semitone }
import ./playing { Playing }

// A note has to last this long to count, so that sliding past it doesn't.
pub const shortest_note = 60ms

// A note may be played on any hole that has it, so a tune still works once the reeds are retuned. A
// chord is asked for by its holes, and may also say how to hold the hands. A written note also
// remembers the rung that it was typed or recorded on.
pub type Target = note(Note) | written(Rung) | chord(lips: Mouth, breath: Breath, is_cupped: Bool?)

pub fn Target.as_note(self) -> Note? {
  claim if self is :note(note) { result == note }
  claim if self is :written(rung) { result == rung.note }

  match self {
    :note(note) => note
    :written(rung) => rung.note
    :chord(_, _, _) => none
  }
}

// Where a note is played: as it was written if that still gives it, or else in the easiest way.
fn Target.rung(self, harp: Harp) -> Rung? {
  claim (result is not none) == (@as_note() is some(note) and chart.spans(harp, note))
  claim if result is some(rung) {
    rung.note == @as_note() and chart.plays(harp, rung, rung.note)
  }

  claim if self is :written(rung) and chart.ladder(harp, rung.hole).has(rung) {
    result == rung
  } else if result is some(rung) {
    chart.bends_least(harp, rung, 10) and chart.is_lowest(harp, rung)
  }

  if self is :written(rung) and chart.ladder(harp, rung.hole).has(rung) { return rung }
  chart.way_to_play(harp, try @as_note())
}

pub fn Target.is_met_by(self, harp: Harp, playing: Playing) -> Bool {
  // A note has to be played alone, and within 30 cents.
  claim if @as_note() is some(note) {
    result
      == (playing.lips.first == playing.lips.last
        and playing.breath is some(breath)
        and (harp.hole(playing.lips.first).pitch(breath, playing.pull) - note * 100).abs() <= 30)
  }

  // A chord has to sound each of its holes and no other, with its breath and the hands it asks for.
  spec tones = playing.tones(harp)
  claim if self is :chord(lips, breath, is_cupped) {
    result
      == (is_cupped != not playing.is_cupped and every number in 1..=10 {
        tones.any(tone => tone.hole == number and tone.breath == breath)
          == (lips.first <= number <= lips.last)
      })
  }

  match self {
    :note(_) | :written(_) =>
      playing.tones(harp) is [tone] and notes.heard_as(tone.pitch) == @as_note()
    :chord(lips, breath, is_cupped) => playing.lips == lips
      and playing.breath == breath
      and (is_cupped is none or is_cupped == playing.is_cupped)
  }
}

// Lessons and practice go by the note that's held, whatever the throat is doing.
pub proof fn vibrato_counts_the_same(target: Target, harp: Harp, playing: Playing) {
  claim target.is_met_by(harp, Playing { ..playing, has_vibrato: true })
    == target.is_met_by(harp, Playing { ..playing, has_vibrato: false })
}

// How to play it on this harmonica, or none if it's out of reach.
pub fn Target.way(self, harp: Harp) -> Playing? {
  // A player who does as they're shown is never stuck.
  claim if result is some(playing) { @is_met_by(harp, playing) }
  claim (result is none) == (@as_note() is some(note) and not chart.spans(harp, note))
  claim if @rung(harp) is some(rung) {
    result is some(playing) and playing.lips.width() == 1 and playing.uses_rung(rung)
  }

  match self {
    :note(_) | :written(_) => {
      rung = try @rung(harp)
      lips = Mouth { first: rung.hole, last: rung.hole }
      Playing { lips, breath: rung.breath, pull: rung.bend * semitone }
    }
    :chord(lips, breath, is_cupped) => Playing { lips, breath, is_cupped: is_cupped else false }
  }
}

// The target in tablature, as in "−3′" or "123".
pub fn Target.tab(self, harp: Harp) -> Text {
  match self {
    :note(_) | :written(_) => @rung(harp)?.tab() else "?"
    :chord(lips, breath, _) => "{if breath == :draw { "−" } else { "" }}{lips.digits()}"
  }
}

pub fn Target.name(self) -> Text {
  match self {
    :note(note) => notes.name(note)
    :written(rung) => notes.name(rung.note)
    :chord(_, _, some(true)) => "cupped"
    :chord(_, _, some(false)) => "open"
    :chord(_, _, none) => "chord"
  }
}

// The target in words, as in "draw 3, bent 1 semitone".
pub fn Target.instruction(self, harp: Harp) -> Text {
  way = @way(harp) else return "retune to reach {@name()}"
  place = caption.place(way.breath else panic("a way to play has a breath"), way.lips)
  if self is :chord(_, _, some(_)) { return "{place}, {@name()}" }
  if caption.bend(harp, way.tones(harp)) is some(bend) { "{place}, {bend}" } else { place }
}
