import test_tabs { css, open_tab, wait }
import ./helpers {
  Listener, is_in_sight, lit_rungs, open_window, point, readout, reopen_songbook, riff_names, row,
  save_riff, set_tuning, show_songbook,
}
import ./plain
import ./rules/harp { Harp }

with test_tabs, Speakers = Listener {}

test "README.md's first few minutes go as it says" {
  set_time_limit(120s)
  tab = open_tab("/")
  point(tab, 4.0)
  tab.key_down("d")
  expect readout(tab) == "D5 draw 4"
  tab.key_down("s")
  expect readout(tab) == "D♭5 draw 4, bent 1 semitone"
  for key in ["d", "s"] { tab.key_up(key) }

  tab.click("Retune")
  expect tab.texts(css(".tile.missing b")).has("B♭5") and row(tab, 6) == "G5, A5, A♭"
  for _ in 0..2 { tab.click("Raise draw 6") }
  expect tab.texts(css(".changes")) == ["Gained B♭5."]
  tab.hover(css("ol[aria-label='Hole 6'] li", text: "bend B♭5"))
  tab.pointer_down()
  expect readout(tab) == "B♭5 draw 6, bent 1 semitone"
  tab.pointer_up()

  show_songbook(tab)
  save_riff(tab, "Porch", "-4 -4' 4 -6'")
  tab.click("Show me")
  for note in ["D5", "D♭5", "C5", "B♭5"] {
    expect readout(tab).starts_with("{note} ")
    wait(625ms)
  }

  reopen_songbook(tab)
  expect riff_names(tab) == ["Porch"]
}

test "every panel fits the width of a phone" {
  set_time_limit(120s)
  tab = open_tab("/")
  tab.resize(360, 740)
  for panel in ["Learn", "Retune", "Songbook", "How to play"] {
    tab.click(panel)
    expect not tab.overflows_horizontally(css("html"))
  }
}

test "the whole instrument is in sight on a small laptop" {
  tab = open_tab("/")
  tab.resize(1366, 660)
  pads = tab.bounding_box(css(".pads"))
  expect pads.y + pads.height <= 660.0
}

test "a phone held sideways opens with the holes and the whole factory chart in sight" {
  set_time_limit(120s)
  (width, height) = each((844, 390), (932, 430), (667, 375), (740, 360))
  tab = open_window(width, height, has_touch: true)
  boxes = tab.bounding_boxes(css(".readout, .hole, .rung"))
  expect boxes.size == 1 + 10 + 32
  for box in boxes { expect is_in_sight(box, width, height) }

  // There's room on either side for a thumb to scroll down to the panels.
  for box in tab.bounding_boxes(css(".surface, .pads")) {
    expect 44.0 <= box.x <= F64(width) - 44.0 - box.width
  }

  // The hands don't get in the way of Stop.
  tab.click("Songbook")
  tab.click("Record")
  tab.key_down("a")
  tab.click("Stop")
  expect tab.is_visible("Record")
}

test "a short phone held sideways opens with hole 3's G4 in sight, and ready to play" {
  set_time_limit(120s)
  (width, height) = each((640, 320), (568, 320), (844, 340))
  tab = open_window(width, height, has_touch: true)
  lowest = css("ol[aria-label='Hole 3'] li:last-child")
  expect is_in_sight(tab.bounding_box(lowest), width, height)
  tab.finger_down(lowest, 10.0, 10.0)
  expect lit_rungs(tab) == ["blow G4"] and Speakers.cue?.playing.breath == :blow
}

test "from 320 to 500 pixels tall, the holes and the factory's rungs are in sight, and big enough" {
  set_time_limit(240s)
  width = each(480, 568, 844, 980, 1096)
  tab = open_window(width, 320, has_touch: true)
  for height in [320, 321, 333, 340, 355, 359, 360, 361, 375, 390, 411, 460, 500] {
    tab.resize(width, height)
    boxes = tab.bounding_boxes(css(".readout, .hole, .rung"))
    expect boxes.size == 1 + 10 + 32 and boxes.all(box => is_in_sight(box, width, height))
    expect tab.bounding_boxes(css(".rung")).all(box => box.height >= 24.0)
  }
}

test "the holes come before the title from 480 pixels wide, and up to 500 tall" {
  (width, height, is_sideways) = each((480, 500, true), (479, 500, false), (480, 501, false))
  tab = open_window(width, height, has_touch: true)
  expect (tab.bounding_box(css(".comb")).y < tab.bounding_box(css("h1")).y) == is_sideways
}

test "the instrument is drawn shorter only under 360 pixels tall" {
  (height, rung_height) = each((359, 26.75), (360, 31.0))
  tab = open_window(640, height, has_touch: true)
  expect tab.bounding_boxes(css(".rung")).all(box => box.height == rung_height)
}

test "on the shortest phone, each band and rung plays what's written on it, to its edges" {
  set_time_limit(240s)
  tab = open_window(640, 320, has_touch: true)
  tuned = Harp { draw: [0, 0, each(0, 4), 0, 0, 0, 0, 0, 0, 0] }
  set_tuning(tab, tuned)
  top = tab.bounding_box(css(".surface")).y
  for i, band in tab.bounding_boxes(css(".band")) {
    for y in [1.0, band.height - 1.0] {
      tab.point_at(css(".surface"), 250.0, band.y + y - top)
      expect tab.count(css(".hole.covered")) == 4 - i
    }
  }

  for i, name in plain.ladder(tuned, 3) {
    rung = css("ol[aria-label='Hole 3'] li", text: name)
    for y in [0.5, tab.bounding_box(rung).height - 0.5] {
      tab.finger_down(rung, 20.0, y)
      expect lit_rungs(tab) == [name] and Speakers.cue?.playing.pull == 100 * i
      (box, needle) = (tab.bounding_box(rung), tab.bounding_box(css(".needle")))
      expect needle.y.is_near(box.y + box.height / 2.0, 1.0)
      tab.finger_up()
    }
  }
}

test "nothing that a player does at random makes the page panic" {
  set_time_limit(120s)
  open_tab("/").run_random_steps(40)
}
