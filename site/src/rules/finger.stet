// The pointers that are down on the harmonica or its chart. A mouse counts as a finger too.
import ./chart
import ./harp { Harp, HoleNumber }
import ./hole { Breath }
import ./mouth { Tone }
import ./pose { FromTop, Pose, chart_top, max_from_top, rung_height }

// A finger always wobbles, so it has to go further than this many pixels before its pitch slides.
const wobble = 4.0

// A point in pixels from the top left corner of the surface, which is `width` pixels wide and is
// drawn at `scale` times its full height.
pub data Spot { x: F64, y: F64, width: F64, scale: F64 = 1.0 }

fn Spot.across(self) -> F64 { @x / @width }

fn Spot.from_top(self) -> FromTop { (@y / @scale).to_int_clamped(-max_from_top, max_from_top) }

// How pointing here sets the mouth.
pub fn Spot.pose(self, harp: Harp) -> Pose { Pose.at(harp, @across(), @from_top()) }

fn Spot.is_near(self, other: Spot) -> Bool {
  (dx, dy) = (@x - other.x, @y - other.y)
  dx * dx + dy * dy <= wobble * wobble
}

// A finger is steady if it came down on a rung and has only wobbled since. Its spot is then still
// the one where it came down.
pub type Finger { pub readonly id: Int, pub readonly breath: Breath, spot: Spot, is_steady: Bool }
  claim if @is_steady { @spot.from_top() >= chart_top }

// A rung says which way to breathe. Anywhere else, the player breathes as they last did.
pub fn Finger.new(harp: Harp, id: Int, spot: Spot, last_breath: Breath) -> Finger {
  breath = spot.pose(harp).breath_at(harp, spot.from_top())
  Finger { id, breath: breath else last_breath, spot, is_steady: breath is not none }
}

pub fn Finger.pose(self, harp: Harp) -> Pose {
  if @is_steady { @spot.pose(harp).in_tune_at(harp, @spot.from_top()) } else { @spot.pose(harp) }
}

fn Finger.move_to(edit self, spot: Spot) {
  claim @id == old @id and @breath == old @breath

  // A wobble changes nothing. After anything more, it plays where it points, even if it comes back.
  claim if old @is_steady and spot.is_near(old @spot) {
    identical(self, old self)
  } else {
    not @is_steady and every harp: Harp { @pose(harp) == spot.pose(harp) }
  }

  if @is_steady and spot.is_near(@spot) { return }
  @spot = spot
  @is_steady = false
}

// Pressing a rung, anywhere on it, plays its note alone and in tune.
pub proof fn pressing_a_rung_plays_it(
  harp: Harp,
  hole: HoleNumber,
  i: Int,
  id: Int,
  spot: Spot,
  last_breath: Breath,
) {
  require pose.is_over(spot.across(), hole), 0 <= i < chart.ladder(harp, hole).size
  require 0 <= spot.from_top() - chart_top - i * rung_height(harp) < rung_height(harp)

  spec rung = chart.ladder(harp, hole)[i]
  spec finger = Finger(harp, id, spot, last_breath)
  claim finger.is_steady
  claim mouth.tones(harp, finger.pose(harp).mouth(), finger.breath, finger.pose(harp).pull)
    == [Tone { hole, breath: rung.breath, pitch: rung.note * 100 }]
}

// The fingers that are down, in the order in which they came down.
pub type Fingers { down: List<Finger> = [] }

pub fn Fingers.new() -> Fingers {
  claim result.down.is_empty()

  Fingers {}
}

spec fn Fingers.has(self, id: Int) -> Bool { @down.any(finger => finger.id == id) }

// The finger that has the mouth.
pub fn Fingers.latest(self) -> Finger? {
  // The harm would be a note that drones on with no finger down, or none while one is.
  claim (result is none) == every id: Int { not @has(id) }
  claim if result is some(finger) { identical(finger, @down[@down.size - 1]) }

  prove @down.is_empty() or @has(@down[@down.size - 1].id)
  @down.last()
}

// A pointer whose release was never reported isn't counted twice when it comes down again.
pub fn Fingers.put_down(edit self, finger: Finger) {
  claim identical(@down, (old @down).filter(other => other.id != finger.id) + [finger])
  claim every id: Int { @has(id) == (old @has(id) or id == finger.id) }

  @lift(finger.id)
  @down.push(finger)
}

pub fn Fingers.lift(edit self, id: Int) {
  claim identical(@down, (old @down).filter(other => other.id != id))
  claim every other: Int { @has(other) == (old @has(other) and other != id) }

  @down.retain(other => other.id != id)
}

pub fn Fingers.move(edit self, id: Int, spot: Spot) {
  // Each finger keeps its turn and its breath, and only this one moves.
  claim @down.size == old @down.size
  claim every i, before in old @down {
    @down[i].id == before.id
      and @down[i].breath == before.breath
      and if before.id != id or before.is_steady and spot.is_near(before.spot) {
        identical(@down[i], before)
      } else {
        not @down[i].is_steady and identical(@down[i].spot, spot)
      }
  }

  for edit finger in @down {
    if finger.id == id { finger.move_to(spot) }
  }
}
