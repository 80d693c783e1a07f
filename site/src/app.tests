import test_tabs { css, open_tab }
import ./helpers { Listener }

with test_tabs, Speakers = Listener {}

test "every panel fits the width of a phone" {
  set_time_limit(120s)
  tab = open_tab("/")
  tab.resize(360, 740)
  for panel in ["Learn", "Retune", "Songbook", "How to play"] {
    tab.click(panel)
    expect not tab.overflows_horizontally(css("html"))
  }
}

test "the whole instrument is in sight on a small laptop" {
  tab = open_tab("/")
  tab.resize(1366, 660)
  pads = tab.bounding_box(css(".pads"))
  expect pads.y + pads.height <= 660.0
}

test "nothing that a player does at random makes the page panic" {
  set_time_limit(120s)
  open_tab("/").run_random_steps(40)
}
