import test_tabs { css, open_blank_tab, open_tab }
import ./helpers { Listener, is_in_sight, lit_rungs, open_touch_screen }

with test_tabs, Speakers = Listener {}

test "every panel fits the width of a phone" {
  set_time_limit(120s)
  tab = open_tab("/")
  tab.resize(360, 740)
  for panel in ["Learn", "Retune", "Songbook", "How to play"] {
    tab.click(panel)
    expect not tab.overflows_horizontally(css("html"))
  }
}

test "the whole instrument is in sight on a small laptop" {
  tab = open_tab("/")
  tab.resize(1366, 660)
  pads = tab.bounding_box(css(".pads"))
  expect pads.y + pads.height <= 660.0
}

test "a phone held sideways opens with the holes and the whole factory chart in sight" {
  set_time_limit(120s)
  (width, height) = each((844, 390), (932, 430), (667, 375), (740, 360))
  tab = open_blank_tab()
  tab.add_touch_screen()
  tab.resize(width, height)
  tab.visit("/")
  boxes = tab.bounding_boxes(css(".readout, .hole, .rung"))
  expect boxes.size == 1 + 10 + 32
  for box in boxes {
    expect 0.0 <= box.x <= F64(width) - box.width and 0.0 <= box.y <= F64(height) - box.height
  }

  // There's room on either side for a thumb to scroll down to the panels.
  for box in tab.bounding_boxes(css(".surface, .pads")) {
    expect 44.0 <= box.x <= F64(width) - 44.0 - box.width
  }

  // The hands don't get in the way of Stop.
  tab.click("Songbook")
  tab.click("Record")
  tab.key_down("a")
  tab.click("Stop")
  expect tab.is_visible("Record")
}

test "a short phone held sideways opens with hole 3's G4 in sight, and ready to play" {
  set_time_limit(120s)
  (width, height) = each((640, 320), (568, 320), (844, 340))
  tab = open_touch_screen(width, height)
  lowest = css("ol[aria-label='Hole 3'] li:last-child")
  expect is_in_sight(tab.bounding_box(lowest), width, height)
  tab.finger_down(lowest, 10.0, 10.0)
  expect lit_rungs(tab) == ["blow G4"] and Speakers.cue?.playing.breath == :blow
}

test "nothing that a player does at random makes the page panic" {
  set_time_limit(120s)
  open_tab("/").run_random_steps(40)
}
