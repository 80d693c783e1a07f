// Turns what the player plays into a riff's steps.
import ./beat { beat_ms, ticks_a_beat }
import ./chart
import ./harp { Harp }
import ./playing { Playing }
import ./riff { Riff, Steps, max_steps }
import ./step { Step, max_ticks }
import ./target { Target }

// A slide is a pitch in the crack between two notes.
pub type Sound = silence | slide | steady(Target)

// The hands and a chord's bend are left out, so changing them doesn't begin another step.
pub fn Sound.of(harp: Harp, playing: Playing) -> Sound {
  claim (result == :silence) == (playing.breath is none)

  // It takes down just what a lesson would count, and a note on the hole that it was played on.
  claim if result is :steady(target) { target.is_met_by(harp, playing) }
  claim if result == :slide {
    every note in 0..=127 { not Target.note(note).is_met_by(harp, playing) }
  }

  claim if result is :steady(:written(rung)) {
    rung.hole == playing.lips.first and rung.breath == playing.breath
  }

  breath = playing.breath else return :silence
  if playing.lips.width() > 1 { return :steady(:chord(playing.lips, breath, none)) }
  tones = playing.tones(harp)
  match chart.ladder(harp, playing.lips.first).first_where(rung => rung.is_sounding(tones)) {
    some(rung) => :steady(:written(rung))
    none => :slide
  }
}

// Starting or stopping a vibrato never begins or ends a step.
pub proof fn vibrato_records_the_same(harp: Harp, playing: Playing) {
  claim Sound.of(harp, Playing { ..playing, has_vibrato: true })
    == Sound.of(harp, Playing { ..playing, has_vibrato: false })
}

// A step that has begun and not yet ended. Times are in milliseconds.
data Begun { target: Target?, at: Int }

pub type Take { steps: List<Step> = [], begun: Begun? = none }
  claim @steps.size + (if @begun is none { 0 } else { 1 }) <= max_steps
  // It never opens with a rest.
  claim if @steps.is_empty() {
    @begun is none or @begun?.target is not none
  } else {
    not @steps[0].is_rest()
  }

pub fn Take.new() -> Take { Take {} }

pub fn Take.is_full(self) -> Bool { @steps.size == max_steps }

// A note or a chord that began `at` has been held long enough to count.
pub fn Take.begin(edit self, target: Target, at: Int) { @turn_to(target, at) }

// Silence before the first step isn't kept, and a blip in a rest doesn't split it.
pub fn Take.fall_silent(edit self, at: Int) {
  if @begun?.target is not none { @turn_to(none, at) }
}

// Gives none for a take with nothing in it. A rest that no step has followed is left out.
pub fn Take.finish(take self, at: Int) -> Steps? {
  // The harm would be to lose a take that has something in it.
  claim (result is none) == (old @steps.is_empty() and old @begun is none)

  @fall_silent(at)
  Steps.of(@steps)
}

fn Take.turn_to(edit self, target: Target?, at: Int) {
  proved require target is not none or @begun?.target is not none
  claim (old @steps).is_prefix_of(@steps)

  if @begun.take() is some(ended) {
    ticks = ticks_in(max(at - ended.at, 0))
    if ticks > 0 or ended.target is not none {
      @steps.push(Step { target: ended.target, ticks: max(ticks, 1) })
    }
  }

  if not @is_full() { @begun = Begun { target, at } }
}

fn ticks_in(milliseconds: Int) -> Int {
  require milliseconds >= 0

  // It's the nearest third of a beat, or else 99.
  claim 0 <= result <= 99 and 2 * (625 * result - 3 * milliseconds) <= 625
  claim result == 99 or 2 * (3 * milliseconds - 625 * result) <= 625

  min((2 * ticks_a_beat * milliseconds + beat_ms) / (2 * beat_ms), max_ticks)
}

pub fn free_name(riffs: [Riff]) -> Text {
  claim every riff in riffs { riff.name != result }
  claim any number: Int {
    number >= 1
      and result == "Take {number}"
      and every lower in 1..number { riffs.any(riff => riff.name == "Take {lower}") }
  }

  var number = 1
  while riffs.any(riff => riff.name == "Take {number}") { number += 1 }

  "Take {number}"
}
