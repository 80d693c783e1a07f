// Turns what the player plays into a riff's steps.
import ./chart
import ./harp { Harp }
import ./playing { Playing }
import ./riff { Riff, Steps, max_steps }
import ./step { Step, beat_ms, max_ticks, one_beat }
import ./target { Target }

// A slide is a pitch in the crack between two notes.
pub type Sound = silence | slide | steady(Target)

// The hands and a chord's bend are left out, so changing them doesn't begin another step.
pub fn Sound.of(harp: Harp, playing: Playing) -> Sound {
  breath = playing.breath else return :silence
  if playing.lips.width() > 1 { return :steady(:chord(playing.lips, breath, none)) }
  tones = playing.tones(harp)
  match chart.ladder(harp, playing.lips.first).first_where(rung => rung.is_sounding(tones)) {
    some(rung) => :steady(:written(rung))
    none => :slide
  }
}

// A step that has begun and not yet ended. Times are in milliseconds.
data Begun { target: Target?, at: Int }

pub type Take { steps: List<Step> = [], begun: Begun? = none }
  claim @steps.size + (if @begun is none { 0 } else { 1 }) <= max_steps

pub fn Take.new() -> Take { Take {} }

pub fn Take.is_full(self) -> Bool { @steps.size == max_steps }

// A note or a chord that began `at` has been held long enough to count.
pub fn Take.begin(edit self, target: Target, at: Int) { @turn_to(target, at) }

// Silence before the first step isn't kept, and a blip in a rest doesn't split it.
pub fn Take.fall_silent(edit self, at: Int) {
  if @begun?.target is not none { @turn_to(none, at) }
}

// Gives none for a take with nothing in it. A rest that no step has followed is left out.
pub fn Take.finish(take self, at: Int) -> Steps? {
  @fall_silent(at)
  Steps.of(@steps)
}

fn Take.turn_to(edit self, target: Target?, at: Int) {
  if @begun.take() is some(ended) {
    ticks = ticks_in(max(at - ended.at, 0))
    if ticks > 0 or ended.target is not none {
      @steps.push(Step { target: ended.target, ticks: max(ticks, 1) })
    }
  }

  if not @is_full() { @begun = Begun { target, at } }
}

fn ticks_in(milliseconds: Int) -> Int {
  min((2 * one_beat * milliseconds + beat_ms) / (2 * beat_ms), max_ticks)
}

pub fn free_name(riffs: [Riff]) -> Text {
  var number = 1
  while riffs.any(riff => riff.name == "Take {number}") { number += 1 }

  "Take {number}"
}
