// All that a player is doing to the harmonica at one moment.
import ./harp { Harp }
import ./hole { Breath, Pull }
import ./mouth { Mouth, Tone }

pub data Playing { lips: Mouth, breath: Breath? = none, pull: Pull = 0, is_cupped: Bool = false }

// One thing that the traveler plays unaided, such as a note of a tune that's being shown.
pub data Gesture { playing: Playing, length: Duration }

pub fn Playing.tones(self, harp: Harp) -> List<Tone> { mouth.tones(harp, @lips, @breath, @pull) }
