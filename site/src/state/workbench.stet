// The harmonica, as the player has tuned it.
import ../rules/harp { Harp }

pub live tuned = Harp {}
