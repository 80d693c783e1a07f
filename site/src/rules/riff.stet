// A tune in the player's songbook.
import ./step { Step }

pub const max_steps = 200

pub type Steps = List<Step> where it.size <= max_steps and it.any(step => not step.is_rest())
