// Tunings that harmonica players have names for.
import ./harp { Harp }

pub table Tuning | title: Str      | about: Str {
  richter        | "Richter"       | "As it left the factory."
  paddy          | "Paddy Richter" | "Blow 3 goes up a tone, for Irish tunes."
  country        | "Country"       | "Draw 5 goes up a semitone, and gains a bend."
  natural_minor  | "Natural minor" | "Every E and B is flattened, for G minor."
  power_bender   | "PowerBender"   | "Every hole bends on the draw."
}

pub fn Tuning.harp(self) -> Harp {
  match self {
    :richter => Harp {}
    :paddy => Harp { blow: [0, 0, 2, 0, 0, 0, 0, 0, 0, 0] }
    :country => Harp { draw: [0, 0, 0, 0, 1, 0, 0, 0, 0, 0] }
    :natural_minor => Harp {
      blow: [0, -1, 0, 0, -1, 0, 0, -1, 0, 0],
      draw: [0, 0, -1, 0, 0, 0, -1, 0, 0, 0],
    }
    :power_bender => Harp {
      blow: [0, 0, 0, 0, -2, -2, -3, -4, -3, -3],
      draw: [0, 0, 0, 0, -1, -2, 0, 0, 2, 3],
    }
  }
}

// This is none for a tuning of the player's own.
pub fn Tuning.of(tuned: Harp) -> Tuning? {
  Tuning.all.first_where(tuning => tuning.harp() == tuned)
}
