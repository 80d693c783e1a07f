import test_tabs { css }
import ../helpers {
  Listener, is_in_sight, open_touch_screen, riff_names, save_riff, show_songbook, steps,
}
import ../sound/speakers { Speakers }

with test_tabs, Speakers = Listener {}

test "a riff with a long name has its Undo on the screen, and comes back whole" {
  set_time_limit(120s)
  (name, width, height) = each(
    ("sonny_boy_williamson_help_me_intro_slow".repeat(1), 390, 844),
    ("w".repeat(140), 320, 640),
    ("w".repeat(140), 1280, 800),
    ("slow blues ".repeat(100), 640, 320),
  )

  tab = open_touch_screen(width, height)
  show_songbook(tab)
  save_riff(tab, name, "-2 -3 4")
  tab.tap("Delete")
  expect is_in_sight(tab.bounding_box("Undo"), width, height)
  expect tab.has_text(css(".toast"), "“{name[..10]}")
    and tab.has_text(css(".toast"), "was deleted.")
  tab.tap("Undo")
  expect riff_names(tab) == ["{name.trim()}"] and steps(tab) == "−2 −3 4"
}
