// The steps that lessons and riffs are made of, and how the traveler plays them.
import ./beat { beat_ms, ticks_a_beat }
import ./chart
import ./harp { Harp }
import ./mouth { Mouth }
import ./playing { Gesture, Playing }
import ./target { Target }

// How long a step lasts.
pub const max_ticks = 99
pub type Ticks = Int where 1 <= it <= max_ticks

// A step that comes twice needs a break in the breath, or the two would run together.
const break_between_repeats = 60ms

// A step with no target is a rest. Its length is only for showing it, since it may be played at any
// pace.
pub data Step { target: Target?, ticks: Ticks = ticks_a_beat }

pub fn Step.is_rest(self) -> Bool { @target is none }

pub fn Step.tab(self, harp: Harp) -> Text { @target?.tab(harp) else "." }

pub fn Step.way(self, harp: Harp) -> Playing? { (try @target).way(harp) }

pub fn Step.is_out_of_reach(self, harp: Harp) -> Bool { not @is_rest() and @way(harp) is none }

// The step that's due once the player has got this far, or the size if there's none. Rests are
// skipped.
pub fn next_due(steps: [Step], reached: Size) -> Size {
  claim min(reached, steps.size) <= result <= steps.size
  claim every i in reached..result { steps[i].target is none }
  claim result == steps.size or steps[result].target is not none

  for i in reached..steps.size {
    if not steps[i].is_rest() { return i }
  }

  steps.size
}

// A lesson or a riff, and how far the player has got. While it isn't being taught, it asks for
// nothing, and they're left to play as they like.
pub data Exercise { steps: List<Step>, reached: Size, is_taught: Bool }

pub fn Exercise.steps_done(self) -> Size { next_due(@steps, @reached) }

pub fn Exercise.is_finished(self) -> Bool { @steps_done() == @steps.size }

// Whether two steps are the same note, however each was written, or the same chord.
fn Step.sounds_like(self, other: Step) -> Bool {
  one = @target else return false
  one == other.target or (one.as_note() is some(note) and other.target?.as_note() == note)
}

// Whether this sounds a step's note alone and exactly in tune, or its chord's holes with no bend.
// Only a rest, or a note that's out of reach, is silent.
spec fn is_faithful(playing: Playing, step: Step, harp: Harp) -> Bool {
  match step.target {
    none => playing.breath is none
    some(:note(note)) => sounds_note(playing, note, harp)
    some(:written(rung)) => sounds_note(playing, rung.note, harp)
    some(:chord(lips, breath, _)) =>
      playing.lips == lips and playing.breath == breath and playing.pull == 0
  }
}

spec fn sounds_note(playing: Playing, note: Int, harp: Harp) -> Bool {
  match playing.breath {
    none => not chart.spans(harp, note)
    some(breath) => playing.lips.first == playing.lips.last
      and harp.hole(playing.lips.first).pitch(breath, playing.pull) == note * 100
  }
}

// The steps as the traveler would play them. A note that's out of reach is left as a rest.
pub fn demonstration(steps: [Step], harp: Harp) -> List<Gesture> {
  // Each gesture plays its step, unless it's the short break before one that comes again.
  claim every gesture in result {
    gesture.step is some(i)
      and 0 <= i < steps.size
      and (is_faithful(gesture.playing, steps[i], harp)
        or (gesture.playing.breath is none and gesture.length == 60ms))
  }

  // The traveler never adds a vibrato.
  claim every gesture in result { not gesture.playing.has_vibrato }

  // No step is left out, or taken out of turn.
  claim every i, step in steps {
    result.any(it => it.step == i and is_faithful(it.playing, step, harp) and it.length > 60ms)
  }

  claim every i in 1..result.size { (result[i - 1].step else 0) <= (result[i].step else 0) }

  var gestures = List<Gesture>(), playing = Playing { lips: Mouth { first: 4, last: 4 } }
  for i, step in steps {
    rest = Playing { ..playing, breath: none }
    playing = step.way(harp) else rest

    is_repeated = steps.get(i + 1) is some(next) and step.sounds_like(next)
    pause = if is_repeated { break_between_repeats } else { 0ms }
    length = Duration.from_ms(step.ticks * beat_ms / ticks_a_beat)
    gestures.push(Gesture { playing, length: length - pause, step: i })
    if is_repeated {
      gestures.push(Gesture {
        playing: Playing { ..playing, breath: none },
        length: pause,
        step: i,
      })
    }
  }

  gestures
}
