// How the player's mouth is set, and how the pointer sets it.
//
// The pointer plays on one surface. At the top is the harmonica's cover, where each band that the
// pointer climbs takes in one more hole. Under that is the comb, with the holes in it, and under
// that is the chart, where each rung that the pointer descends bends by one more semitone.
import ./chart
import ./harp { Harp, HoleNumber, hole_count }
import ./hole { Breath, Pull }
import ./mouth { Mouth, Place, Tone, Width, hole_span, max_width }
import ./notes { semitone }

// Every height here is a size in pixels. The views are laid out by them too, and the style sheets
// scale them down a little on the shortest phones.
pub const band_height = 24
pub const cover_height = band_height * (max_width - 1)
pub const comb_height = 62
pub const chart_gap = 18
pub const chart_top = cover_height + comb_height + chart_gap

// How many pixels the pointer is below the top of the cover. A drag is followed this far off the
// surface.
pub const max_from_top = 10_000
pub type FromTop = Int where -max_from_top <= it <= max_from_top

// The rungs close up to keep a retuned chart in the same space, until they'd be too small to read.
// Then the chart grows, as far as the 13 rungs that hole 3 can have.
const usual_chart_height = 170
const min_rung_height = 22
const max_chart_height = 13 * min_rung_height

pub fn rung_height(harp: Harp) -> Int {
  (usual_chart_height / chart.most_rungs(harp)).clamp(min_rung_height, 34)
}

pub fn chart_height(harp: Harp) -> Int {
  claim every hole in 1..=10 { chart.ladder(harp, hole).size * rung_height(harp) <= result }

  max(usual_chart_height, chart.most_rungs(harp) * rung_height(harp))
}

// From the top of the cover to the foot of the chart.
pub fn surface_height(harp: Harp) -> Int { chart_top + chart_height(harp) }

// How much taller retuning could yet make the chart.
pub fn room_to_grow(harp: Harp) -> Int {
  claim result >= 0 and chart_height(harp) + result == max_chart_height

  max_chart_height - chart_height(harp)
}

pub data Pose { place: Place = mouth.middle_of(4), width: Width = 1, pull: Pull = 0 }

pub fn Pose.mouth(self) -> Mouth { Mouth.around(@place, @width) }

// Whether the pointer is over a hole, leaving out a thousandth of it at each edge for rounding.
pub spec fn is_over(across: F64, hole: HoleNumber) -> Bool {
  F64(hole) - 0.999 <= 10.0 * across <= F64(hole) - 0.001
}

// `across` runs from 0 to 1 along the holes, and `y` is in pixels from the top of the cover. A drag
// can take either of them off the surface.
pub fn Pose.at(harp: Harp, across: F64, y: FromTop) -> Pose {
  // The mouth is over the hole that's under the pointer, or at the end that the pointer has passed.
  claim every hole in 1..=10 {
    if is_over(across, hole) {
      mouth.hole_at(result.place) == hole and result.mouth().first <= hole <= result.mouth().last
    }
  }

  claim if 0.0 <= across <= 1.0 { (F64(result.place) - 1000.0 * across).abs() <= 1.001 }
  claim if across <= 0.0 { result.mouth().first == 1 }
  claim if across >= 1.0 { result.mouth().last == 10 }

  // It takes in one more hole for each band that the pointer has climbed.
  claim result.mouth().width() == 1 + [1, 2, 3].count(band => y < band * band_height)

  // Nothing is bent until the pointer is past the middle of the top rung.
  claim if y <= chart_top + rung_height(harp) / 2 { result.pull == 0 }

  claim never panics

  length = hole_count * hole_span
  below_first_rung = (y - chart_top) * semitone / rung_height(harp) - semitone / 2
  Pose {
    place: (across * F64(length)).to_int_clamped(0, length - 1),
    width: max_width - y.clamp(0, cover_height) / band_height,
    pull: settled(below_first_rung.clamp(0, deepest_pull(harp))),
  }
}

fn deepest_pull(harp: Harp) -> Pull { (chart.most_rungs(harp) - 1) * semitone }

// Nobody can hold a pointer on one pixel. So the middle half of each rung is exactly in tune, and
// the pitch slides twice as fast in between.
fn settled(pull: Pull) -> Pull {
  claim (result - pull).abs() <= 25

  past = pull % semitone
  pull - past + (2 * past - semitone / 2).clamp(0, semitone)
}

// The breath that plays the rung at `y`, or none if the pointer isn't on a rung.
pub fn Pose.breath_at(self, harp: Harp, y: FromTop) -> Breath? {
  if y < chart_top { return none }
  rungs = chart.ladder(harp, mouth.hole_at(@place))
  rungs.get((y - chart_top) / rung_height(harp))?.breath
}

// The same mouth, bent to just the rung that's at `y`.
pub fn Pose.in_tune_at(self, harp: Harp, y: FromTop) -> Pose {
  require y >= chart_top

  Pose { ..self, pull: min((y - chart_top) / rung_height(harp) * semitone, deepest_pull(harp)) }
}

// A pointer that slides to the middle half of a rung plays its note alone and in tune.
pub proof fn the_middle_of_a_rung_plays_it(
  harp: Harp,
  hole: HoleNumber,
  i: Int,
  across: F64,
  y: FromTop,
) {
  require is_over(across, hole), 0 <= i < chart.ladder(harp, hole).size
  require rung_height(harp) <= 4 * (y - chart_top - i * rung_height(harp)) <= 3 * rung_height(harp)

  spec rung = chart.ladder(harp, hole)[i]
  spec pose = Pose.at(harp, across, y)
  claim mouth.tones(harp, pose.mouth(), pose.breath_at(harp, y), pose.pull)
    == [Tone { hole, breath: rung.breath, pitch: rung.note * 100 }]
}

// The arrow keys take the mouth over the same surface, by one hole, band or rung at a time.
pub type Arrow = left | right | up | down

pub fn Pose.moved(self, harp: Harp, arrow: Arrow) -> Pose {
  spec before = @mouth()
  spec after = result.mouth()

  // A pull may have come from a longer ladder, so a bend is counted only as far as this one goes.
  spec bottom = 100 * (chart.ladder(harp, mouth.hole_at(@place)).size - 1)
  spec bent = min(@pull, bottom)

  // Left and right move the mouth by one hole, unless it's at that end, and change nothing else.
  claim if arrow == :left { after.first == max(before.first - 1, 1) }
  claim if arrow == :right { after.last == min(before.last + 1, 10) }
  claim if arrow is :left | :right { after.width() == before.width() and result.pull == @pull }

  // Up eases a bend to the rung above, and with no bend, it takes in another hole.
  claim if arrow == :up and @pull > 0 {
    after == before and result.pull % 100 == 0 and bent - 100 <= result.pull < bent
  }

  claim if arrow == :up and @pull == 0 {
    after.width() == min(before.width() + 1, 4)
      and result.pull == 0
      and after.first <= before.first
      and before.last <= after.last
  }

  // Down lets go of a hole, and with only one left, it bends to the rung below, if there is one.
  claim if arrow == :down and before.width() > 1 {
    after.width() == before.width() - 1
      and result.pull == @pull
      and before.first <= after.first
      and after.last <= before.last
  }

  claim if arrow == :down and before.width() == 1 {
    after == before
      and result.pull % 100 == 0
      and if @pull < bottom { @pull < result.pull <= @pull + 100 } else { result.pull == bottom }
  }

  last_rung = (chart.ladder(harp, mouth.hole_at(@place)).size - 1) * semitone
  match arrow {
    :left => @slid(-1)
    :right => @slid(1)
    :up if @pull > 0 => Pose { ..self, pull: (min(@pull, last_rung) - 1) / semitone * semitone }
    :up => Pose { ..self, width: min(@width + 1, max_width) }
    :down if @width > 1 => Pose { ..self, width: @width - 1 }
    :down => Pose { ..self, pull: min((@pull / semitone + 1) * semitone, last_rung) }
  }
}

// The harm would be an arrow that seems broken, because it moves a bend that can't be heard.
pub proof fn arrows_are_heard_to_bend(harp: Harp, pose: Pose) {
  require pose.width == 1

  spec reeds = harp.hole(pose.mouth().first)
  spec breath = reeds.higher_breath()
  spec pitch = reeds.pitch(breath, pose.pull)
  claim if pitch < 100 * max(reeds.blow, reeds.draw) {
    reeds.pitch(breath, pose.moved(harp, :up).pull) > pitch
  }

  claim if pitch > 100 * min(reeds.blow, reeds.draw) + 50 {
    reeds.pitch(breath, pose.moved(harp, :down).pull) < pitch
  }
}

fn Pose.slid(self, holes: Int) -> Pose {
  first = (@mouth().first + holes).clamp(1, hole_count + 1 - @width)
  Pose { ..self, place: (first - 1) * hole_span + @width * hole_span / 2 }
}
