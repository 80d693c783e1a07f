// All that a player is doing to the harmonica at one moment.
import ./chart { Rung }
import ./harp { Harp }
import ./hole { Breath, Pull }
import ./mouth { Mouth, Tone }
import ./notes { semitone }

pub data Playing {
  lips: Mouth,
  breath: Breath? = none,
  pull: Pull = 0,
  is_cupped: Bool = false,
  has_vibrato: Bool = false,
}

// One thing that the traveler plays unaided. If it's part of a lesson, it says which step.
pub data Gesture { playing: Playing, length: Duration, step: Int? = none }

// The notes that are being held. Only the synthesizer adds the vibrato to them.
pub fn Playing.tones(self, harp: Harp) -> List<Tone> {
  // The screen goes by this, so it has to pass on the whole of what the player does.
  claim result.size == (if @breath is none { 0 } else { @lips.last - @lips.first + 1 })
  claim every i, tone in result {
    tone.hole == @lips.first + i
      and tone.breath == @breath
      and tone.pitch == harp.hole(tone.hole).pitch(tone.breath, @pull)
  }

  mouth.tones(harp, @lips, @breath, @pull)
}

pub fn Playing.uses_rung(self, rung: Rung) -> Bool {
  @lips.covers(rung.hole) and @breath == rung.breath and @pull == rung.bend * semitone
}
