// The one beat that the riffs, the takes, the bass, the rails and the vibrato all keep. The style
// sheets' animations are timed to match it.

// That's 96 beats a minute.
pub const beat_ms = 625

// A tick is a third of a beat, as in any shuffle.
pub const ticks_a_beat = 3
