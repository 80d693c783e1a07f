// How the player's mouth is set, and how the pointer sets it.
//
// The pointer plays on one surface. At the top is the harmonica's cover, where each band that the
// pointer climbs takes in one more hole. Under that is the comb, with the holes in it.
import ./harp { hole_count }
import ./mouth { Mouth, Place, Width, hole_span, max_width }

// These heights are in pixels. The views are laid out by them too.
pub const band_height = 24
pub const cover_height = band_height * (max_width - 1)
pub const comb_height = 62

pub data Pose { place: Place = mouth.middle_of(4), width: Width = 1 }

pub fn Pose.mouth(self) -> Mouth { Mouth.around(@place, @width) }

// `across` runs from 0 to 1 along the holes, and `y` is in pixels from the top of the cover. A drag
// can take either of them off the surface.
pub fn Pose.at(across: F64, y: Int) -> Pose {
  length = hole_count * hole_span
  Pose {
    place: (across * F64(length)).to_int_clamped(0, length - 1),
    width: max_width - y.clamp(0, cover_height) / band_height,
  }
}

test "the mouth widens by a hole for each band of the cover" {
  expect [-40, 0, 23, 24, 48, 71, 72, 300].map(y => Pose.at(0.5, y).width)
    == [4, 4, 4, 3, 2, 2, 1, 1]
}

test "a drag off either end leaves the mouth on the last hole" {
  expect Pose.at(-0.3, 100).mouth() == Mouth { first: 1, last: 1 }
  expect Pose.at(1.3, 100).mouth() == Mouth { first: 10, last: 10 }
}
