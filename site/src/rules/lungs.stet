// The traveler's lungs, which a draw fills and a blow empties.
import ./hole { Breath }

// Air is counted in the milliseconds for which it would sound a note.
pub const capacity = 16_000
pub const at_rest = capacity / 2

// Breathing freely moves air faster than breathing through a reed does.
const recovery = 4

pub type Air = Int where 0 <= it <= capacity

pub fn allow(air: Air, breath: Breath) -> Bool {
  match breath {
    :blow => air > 0
    :draw => air < capacity
  }
}

pub fn after(air: Air, breath: Breath?, milliseconds: Air) -> Air {
  // Whatever a player has done, a rest of two seconds gives them their breath back.
  claim if breath is none and milliseconds >= 2000 { result == at_rest }

  // Running out one way never stops them from breathing the other way.
  claim if breath is some(way) and milliseconds > 0 { allow(result, way.opposite()) }

  match breath {
    some(:blow) => max(air - milliseconds, 0)
    some(:draw) => min(air + milliseconds, capacity)
    none => air + (at_rest - air).clamp(-recovery * milliseconds, recovery * milliseconds)
  }
}

// From rest, a breath lasts for eight seconds either way, and no longer.
pub proof fn lasts_eight_seconds(breath: Breath, milliseconds: Air) {
  claim allow(after(at_rest, breath, milliseconds), breath) == (milliseconds < 8000)
}

// The page counts time in short steps, which comes to the same as one long one.
pub proof fn steps_add_up(air: Air, breath: Breath?, first: Air, second: Air) {
  require first + second <= capacity

  claim after(after(air, breath, first), breath, second) == after(air, breath, first + second)
}
