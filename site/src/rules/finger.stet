// A pointer that's down on the harmonica or its chart. A mouse counts as a finger too.
import ./chart
import ./harp { Harp, HoleNumber }
import ./hole { Breath }
import ./mouth { Tone }
import ./pose { Height, Pose, max_height }

// A finger always wobbles, so it has to go further than this many pixels before its pitch slides.
const wobble = 4.0

// A point in pixels from the top left corner of the surface, which is `width` pixels wide.
pub data Spot { x: F64, y: F64, width: F64 }

fn Spot.across(self) -> F64 { @x / @width }

fn Spot.height(self) -> Height { @y.to_int_clamped(-max_height, max_height) }

// How pointing here sets the mouth.
pub fn Spot.pose(self, harp: Harp) -> Pose { Pose.at(harp, @across(), @height()) }

fn Spot.is_near(self, other: Spot) -> Bool {
  (dx, dy) = (@x - other.x, @y - other.y)
  dx * dx + dy * dy <= wobble * wobble
}

// A finger is steady if it came down on a rung and has only wobbled since. Its spot is then still
// the one where it came down.
pub type Finger { pub readonly id: Int, pub readonly breath: Breath, spot: Spot, is_steady: Bool }
  claim if @is_steady { @spot.height() >= pose.chart_top }

// A rung says which way to breathe. Anywhere else, the player breathes as they last did.
pub fn Finger.new(harp: Harp, id: Int, spot: Spot, last_breath: Breath) -> Finger {
  breath = spot.pose(harp).breath_at(harp, spot.height())
  Finger { id, breath: breath else last_breath, spot, is_steady: breath is not none }
}

pub fn Finger.pose(self, harp: Harp) -> Pose {
  if @is_steady { @spot.pose(harp).in_tune_at(harp, @spot.height()) } else { @spot.pose(harp) }
}

pub fn Finger.move_to(edit self, spot: Spot) {
  claim @id == old @id and @breath == old @breath

  // A wobble changes nothing. After anything more, it plays where it points, even if it comes back.
  claim if old @is_steady and spot.is_near(old @spot) {
    identical(self, old self)
  } else {
    not @is_steady and every harp: Harp { @pose(harp) == spot.pose(harp) }
  }

  if @is_steady and spot.is_near(@spot) { return }
  @spot = spot
  @is_steady = false
}

// Pressing a rung, anywhere on it, plays its note alone and in tune.
pub proof fn pressing_a_rung_plays_it(
  harp: Harp,
  hole: HoleNumber,
  i: Int,
  id: Int,
  spot: Spot,
  last_breath: Breath,
) {
  require pose.is_over(spot.across(), hole), 0 <= i < chart.ladder(harp, hole).size
  require 0 <= spot.height() - pose.chart_top - i * pose.rung_height(harp) < pose.rung_height(harp)

  spec rung = chart.ladder(harp, hole)[i]
  spec finger = Finger(harp, id, spot, last_breath)
  claim finger.is_steady
  claim mouth.tones(harp, finger.pose(harp).mouth(), finger.breath, finger.pose(harp).pull)
    == [Tone { hole, breath: rung.breath, pitch: rung.note * 100 }]
}
