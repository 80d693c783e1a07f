// How the player's mouth is set, and how the pointer sets it.
//
// The pointer plays on one surface. At the top is the harmonica's cover, where each band that the
// pointer climbs takes in one more hole. Under that is the comb, with the holes in it, and under
// that is the chart, where each rung that the pointer descends bends by one more semitone.
import ./chart
import ./harp { Harp, hole_count }
import ./hole { Breath, Pull }
import ./mouth { Mouth, Place, Width, hole_span, max_width }
import ./notes { semitone }

// These heights are in pixels. The views are laid out by them too.
pub const band_height = 24
pub const cover_height = band_height * (max_width - 1)
pub const comb_height = 62
pub const chart_gap = 18
const chart_top = cover_height + comb_height + chart_gap

// The rungs close up to keep a retuned chart in the same space, until they'd be too small to read.
pub fn rung_height(harp: Harp) -> Int { (170 / chart.height(harp)).clamp(22, 34) }

pub data Pose { place: Place = mouth.middle_of(4), width: Width = 1, pull: Pull = 0 }

pub fn Pose.mouth(self) -> Mouth { Mouth.around(@place, @width) }

// `across` runs from 0 to 1 along the holes, and `y` is in pixels from the top of the cover. A drag
// can take either of them off the surface.
pub fn Pose.at(harp: Harp, across: F64, y: Int) -> Pose {
  length = hole_count * hole_span
  below_first_rung = (y - chart_top) * semitone / rung_height(harp) - semitone / 2
  Pose {
    place: (across * F64(length)).to_int_clamped(0, length - 1),
    width: max_width - y.clamp(0, cover_height) / band_height,
    pull: settled(below_first_rung.clamp(0, deepest_pull(harp))),
  }
}

fn deepest_pull(harp: Harp) -> Pull { (chart.height(harp) - 1) * semitone }

// Nobody can hold a pointer on one pixel. So the middle half of each rung is exactly in tune, and
// the pitch slides twice as fast in between.
fn settled(pull: Pull) -> Pull {
  claim (result - pull).abs() <= 25

  past = pull % semitone
  pull - past + (2 * past - semitone / 2).clamp(0, semitone)
}

// The breath that plays the rung at this height, or none if the pointer isn't on a rung.
pub fn Pose.breath_at(self, harp: Harp, y: Int) -> Breath? {
  if y < chart_top { return none }
  rungs = chart.ladder(harp, mouth.hole_at(@place))
  rungs.get((y - chart_top) / rung_height(harp))?.breath
}

// The arrow keys take the mouth over the same surface, by one hole, band or rung at a time.
pub type Arrow = left | right | up | down

pub fn Pose.moved(self, harp: Harp, arrow: Arrow) -> Pose {
  match arrow {
    :left => @slid(-1)
    :right => @slid(1)
    :up if @pull > 0 => Pose { ..self, pull: (@pull - 1) / semitone * semitone }
    :up => Pose { ..self, width: min(@width + 1, max_width) }
    :down if @width > 1 => Pose { ..self, width: @width - 1 }
    :down => Pose { ..self, pull: min((@pull / semitone + 1) * semitone, deepest_pull(harp)) }
  }
}

fn Pose.slid(self, holes: Int) -> Pose {
  first = (@mouth().first + holes).clamp(1, hole_count + 1 - @width)
  Pose { ..self, place: (first - 1) * hole_span + @width * hole_span / 2 }
}
