// The throat's pulse, which takes the pitch and the loudness down together and brings them back.
import math { tau }
import ../rules/beat { beat_ms }
import ../rules/hole { Dip, deepest_dip }

const pulses_a_beat = 3.0
const pulses_a_second = pulses_a_beat * 1000.0 / F64(beat_ms)

// How much of the loudness is lost at the bottom of a pulse.
const deepest_loss = 0.3

// A pulse's phase runs from 0 to 1, and is at its bottom halfway. The throat starts and stops only
// at the top, where it changes nothing, so neither can click.
pub type Vibrato { phase: F64? = none }

pub fn Vibrato.new() -> Vibrato { Vibrato {} }

pub fn Vibrato.is_still(self) -> Bool { @phase is none }

pub fn Vibrato.advance(edit self, is_held: Bool, elapsed: F64) {
  step = pulses_a_second * elapsed
  if is_held {
    next = (@phase else 0.0) + step
    @phase = next - next.floor()
  } else if @phase is some(phase) {
    // A pulse that's let go on its way down turns back, and so ends within half of its length.
    next = max(phase, 1.0 - phase) + step
    @phase = if next < 1.0 { next } else { none }
  }
}

// How far down the pulse is, from 0 to 1.
fn depth(phase: F64) -> F64 { (1.0 - (tau * phase).cos()) / 2.0 }

pub fn Vibrato.dip(self) -> Dip {
  phase = @phase else return 0
  (F64(deepest_dip) * depth(phase)).round().to_int_clamped(0, deepest_dip)
}

// The share of its loudness that a note has now.
pub fn Vibrato.level(self) -> F64 {
  phase = @phase else return 1.0
  1.0 - deepest_loss * depth(phase)
}
