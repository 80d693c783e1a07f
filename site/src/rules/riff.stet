// A tune in the player's songbook.
import json { Json }
import ./step { Step }

pub const max_steps = 200

pub type Steps = List<Step> where it.size <= max_steps and it.any(step => not step.is_rest())

// `made` is in milliseconds since 1970, and only orders the list.
pub data Riff { name: Text, steps: Steps, made: Int }
pub Riff is Json

// A new riff comes after all the others, even if the clock has been set back.
pub fn Riff.new(name: Str, steps: Steps, now: Moment, others: [Riff]) -> Riff {
  claim result.name == name and result.steps == steps
  claim every other in others { other.made < result.made }

  var made = now.ms()
  for other in others { made = max(made, other.made + 1) }

  Riff { name, steps, made }
}
