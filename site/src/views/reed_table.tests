import test_tabs { BoundingBox, BrowserTab, css, open_blank_tab, wait }
import ../helpers {
  Listener, every_pair_of_reeds, is_in_sight, ladder, lit_rungs, open_bench, open_window, row,
  scroll, set_tuning, sounding,
}
import ../plain
import ../rules/harp { Harp }
import ../sound/speakers { Speakers }

with test_tabs, Speakers = Listener {}

test "widening a hole's gap adds a bend that can be played, and is kept after a reload" {
  tab = open_bench()
  expect row(tab, 5) == "E5, F5, none" and row(tab, 3) == "G4, B4, B♭ A A♭"
  tab.click("Raise draw 4")
  expect row(tab, 4) == "C5, E♭5, D D♭" and tab.texts(css(".retuned")) == ["E♭5"]
  expect Speakers.cue?.harp.hole(4).draw == 75
  tab.reload()
  expect ladder(tab, 4) == ["draw E♭5", "bend D5", "bend D♭5", "blow C5"]
  tab.key_down("s")
  tab.key_down("d")
  expect lit_rungs(tab) == ["bend D5"]
}

test "a reed that's tuned past its partner takes over the bends, and stops at its limit" {
  tab = open_bench()
  tab.click("Raise blow 5")
  expect ladder(tab, 5) == ["draw F5", "blow F5"]
  for _ in 0..3 { tab.click("Raise blow 5") }
  expect ladder(tab, 5) == ["blow A♭5", "bend G5", "bend F♯5", "draw F5"]
  expect tab.is_disabled("Raise blow 5") and tab.is_enabled("Lower blow 5")
}

test "three clicks in one place retune one reed, though the list of blues notes grows" {
  tab = open_bench()
  for _ in 0..2 { tab.click("Lower blow 1") }
  tab.hover("Raise blow 10")
  _ = tab.bounding_box("Raise blow 10")  // This takes the test to Chromium, which has a layout.
  for _ in 0..3 {
    tab.pointer_down()
    tab.pointer_up()
  }

  expect tab.texts(css(".retuned")) == ["B♭3", "E♭7"]
}

// Taps a place in the window, whatever has come to be there.
fn tap_spot(tab: BrowserTab, spot: BoundingBox) {
  top = tab.bounding_box(css("html")).y
  tab.finger_down(css("html"), spot.x + spot.width / 2.0, spot.y + spot.height / 2.0 - top)
  tab.finger_up()
  wait(1s)  // The page would take a quicker tap on another button for a double tap, and ignore it.
}

test "five taps on one spot retune one reed, though the chart above it grows" {
  set_time_limit(120s)
  (width, height) = each((390, 844), (768, 1024))
  tab = open_window(width, height, has_touch: true)
  tab.tap("Retune")
  start = tab.bounding_box("Raise draw 3")

  // The page is scrolled just far enough, or to its foot, which takes a phone's chart out of sight.
  scroll(tab, each(start.y + start.height - F64(height), 2000.0))
  (raise, lower) = (tab.bounding_box("Raise draw 3"), tab.bounding_box("Lower blow 3"))
  for _ in 0..5 { tap_spot(tab, raise) }
  expect tab.texts(css(".retuned")) == ["E♭5"]
  for _ in 0..5 { tap_spot(tab, lower) }
  expect tab.texts(css(".retuned")) == ["E♭4", "E♭5"] and ladder(tab, 3).size == 13
  expect (tab.bounding_box("Raise draw 3"), tab.bounding_box("Lower blow 3")) == (raise, lower)
  for name in ladder(tab, 3) {
    tab.hover(css("ol[aria-label='Hole 3'] li", text: name))
    tab.pointer_down()
    expect lit_rungs(tab) == [name]
    tab.pointer_up()
  }
}

// The first has the longest ladders and the most notes, and the second the shortest ladders. In the
// key of E flat, the third has the longest list of gains and losses that a search could find.
const widest = Harp {
  blow: [-4, -4, -4, -4, -4, -4, 4, 4, 4, 4],
  draw: [4, 4, 4, 4, 4, 4, -4, -4, -4, -4],
}

const in_unison = Harp { blow: [2, 3, 4, 2, 1, 2, -1, -2, -2, -3] }

const most_changed = Harp {
  blow: [-4, -1, 0, 2, -1, 3, -2, -2, 1, 4],
  draw: [-2, -2, -4, 4, 1, 3, 2, -3, 2, 2],
}

fn extreme_tunings() -> List<Harp> {
  [widest, in_unison, most_changed].flat_map(tuned => List.filled(12, tuned))
    + every_pair_of_reeds()[..12]
    + Tuning.all.map(tuning => tuning.harp())
}

// A browser moves a page that's scrolled, if it gets shorter or if what's at the top of the window
// moves. So this tries each layout at its head, part of the way down its chart, and at its foot.
test "in every layout, all of the table's buttons are in the same place in any tuning and key" {
  set_time_limit(240s)
  (width, height, has_touch) = each(
    (320, 568, true),
    (390, 844, true),
    (844, 390, true),
    (768, 1024, true),
    (1024, 768, true),
    (360, 800, false),
    (1280, 800, false),
    (1920, 1080, false),
  )

  tab = open_window(width, height, has_touch)
  if has_touch { tab.tap("Retune") } else { tab.click("Retune") }
  for pixels in [0.0, 500.0, 2000.0] {
    set_tuning(tab, widest)
    scroll(tab, pixels)
    start = tab.bounding_boxes(css(".stepper button"))
    expect start.size == 40
    for i, tuned in extreme_tunings() {
      // Every key is tried at the head of the page, and after that a few will do.
      if pixels > 0.0 and i % 4 != 3 { continue }
      set_tuning(tab, tuned)
      tab.store(:local, "root", "{i % 12}")
      expect tab.bounding_boxes(css(".stepper button")) == start
    }
  }
}

// The tap that brings a toast up may be the first of several on one spot.
test "an Undo's toast covers none of the table's buttons" {
  set_time_limit(120s)
  (width, height) = each((360, 640), (390, 844), (844, 390), (768, 1024), (1024, 768), (1920, 1080))
  tab = open_window(width, height, has_touch: true)
  tab.tap("Retune")
  tab.store(:local, "harp", `{"set_aside":{"blow":[-1,0,0,0,0,0,0,0,0,0]}}`)
  tab.tap("Raise draw 3")
  for pixels in [0.0, 2000.0] {
    scroll(tab, pixels)
    toast = tab.bounding_box(css(".toast"))
    expect is_in_sight(toast, width, height)
    expect not tab.bounding_boxes(css(".stepper button")).any(button => button.overlaps(toast))
  }
}

test "a long list of bends isn't cut off at the table's edge" {
  tab = open_bench()
  for _ in 0..4 { tab.click("Lower blow 3") }
  for _ in 0..2 { tab.click("Raise draw 3") }
  (panel, bends) = (tab.bounding_box(css("aside")), tab.bounding_boxes(css(".bends"))[2])
  expect bends.x + bends.width <= panel.x + panel.width
}

test "the table shows all of each hole's bends, on a laptop and on a phone" {
  set_time_limit(120s)
  (width, has_touch) = each((1280, false), (360, false), (360, true), (320, true))
  tab = open_window(width, 800, has_touch)
  tab.click("Retune")
  for tuned in [widest] + every_pair_of_reeds()[..9] {
    set_tuning(tab, tuned)
    expect not tab.overflows_horizontally(css(".reeds"))
    (rows, lists) = (tab.bounding_boxes(css("tbody tr")), tab.bounding_boxes(css(".bends")))
    for i, shown in tab.texts(css(".bends")) {
      expect rows[i].y <= lists[i].y and lists[i].y + lists[i].height <= rows[i].y + rows[i].height
      bends = plain.ladder(tuned, i + 1).filter_map(rung => rung.strip_prefix("bend "))
      letters = bends.map(name => name[..name.size - 1]).join(" ")
      expect shown == (if bends.is_empty() { "none" } else { letters })
    }
  }
}

test "a retuned reed is sounded briefly, unless the player takes a breath of their own" {
  tab = open_bench()
  tab.click("Lower draw 7")
  wait(300ms)
  tab.click("Lower draw 7")
  wait(300ms)
  expect sounding(tab) == "draw 7" and lit_rungs(tab) == ["draw A5"]
  wait(200ms)
  expect sounding(tab) == ""

  tab.click("Lower draw 7")
  tab.key_down("f")
  expect sounding(tab) == "blow 4"
  tab.click("Raise draw 7")
  expect sounding(tab) == "blow 4"
}

test "a named tuning retunes the reeds, and is recognized when it's reached by hand" {
  tab = open_bench()
  tab.type("Tuning", "Paddy Richter")
  expect ladder(tab, 3) == ["draw B4", "bend B♭4", "blow A4"] and not tab.is_visible("Undo")
  tab.click("Lower blow 3")
  expect tab.value("Tuning") == ""
  tab.click("Lower blow 3")
  expect tab.value("Tuning") == "richter"
}

test "two tabs retune the same harmonica" {
  (first, second) = (open_bench(), open_bench())
  first.click("Raise draw 1")
  second.click("Lower blow 1")
  expect row(first, 1) == "B3, E♭4, D D♭ C" and row(second, 1) == row(first, 1)
}

test "a saved tuning that's out of range gives way to the factory's" {
  tab = open_blank_tab()
  tab.store(:local, "harp", `{"blow":[90,0,0,0,0,0,0,0,0,0]}`)
  tab.visit("/")
  expect ladder(tab, 1) == ["draw D4", "bend D♭4", "blow C4"]
}
