import json
import random
import test_tabs { BrowserTab, css, wait }
import ../helpers {
  Listener, is_in_sight, open_songbook, open_window, riff_names, save_riff, show_songbook, steps,
}
import ../rules/lessons { Lesson }
import ../sound/speakers { Speakers }

with test_tabs, Speakers = Listener {}

const undo_buttons = ".toast button:not(.toast-dismiss)"

test "a riff with a long name has its Undo on the screen, and comes back whole" {
  set_time_limit(120s)
  (name, width, height) = each(
    ("sonny_boy_williamson_help_me_intro_slow".repeat(1), 390, 844),
    ("w".repeat(140), 320, 640),
    ("w".repeat(140), 1280, 800),
    ("slow blues ".repeat(100), 640, 320),
  )

  tab = open_window(width, height, has_touch: true)
  show_songbook(tab)
  save_riff(tab, name, "-2 -3 4")
  tab.tap("Delete")
  expect is_in_sight(tab.bounding_box("Undo"), width, height)
  expect tab.has_text(css(".toast"), "“{name[..10]}")
    and tab.has_text(css(".toast"), "was deleted.")
  tab.tap("Undo")
  expect riff_names(tab) == ["{name.trim()}"] and steps(tab) == "−2 −3 4"
}

test "a toast has the whole of a name of 24 letters, and shortens a longer one" {
  (name, words) = each(
    ("abcdefghijklmnopqrstuvwx", "“abcdefghijklmnopqrstuvwx” was deleted."),
    ("abcdefghijklmnopqrstuvwxy", "“abcdefghijklmnopqrstuvw…” was deleted."),
  )

  tab = open_songbook()
  save_riff(tab, name, "4")
  tab.click("Delete")
  expect tab.texts(css(".toast > span")) == [words]
}

test "a thirteenth Undo waits for room, and then has its whole time" {
  set_time_limit(120s)
  tab = open_songbook()
  for i in 1..=13 { save_riff(tab, "R{i}", "4") }
  for i in 1..=13 {
    for button in ["R{i}", "Delete"] { tab.press_in(button, "enter") }
    wait(50ms)
  }

  // The first Delete was 650 ms ago.
  wait(9300ms)
  expect tab.count(css(undo_buttons)) == 12 and tab.count(css(".toast"), showing: "R13") == 0
  wait(100ms)
  expect tab.count(css(".toast"), showing: "R13") == 1
  wait(9s)
  tab.click("Undo")
  expect riff_names(tab) == ["R13"]
}

// A name is a few runs of narrow, wide or towering characters, with or without spaces.
fn random_name(seed: Int) -> Text {
  var rng = random.new(seed), name: Text = "{seed}"
  pieces = ["W", "i", "slow blues ", "a_b/", "口琴", "🚂", "﷽", "e\u{301}", "\u{301}", "שלום "]
  for _ in 0..=rng.below(3) {
    name += pieces[rng.below(pieces.size)].repeat([1, 8, 30, 300][rng.below(4)])
  }

  name
}

fn can_press_every_undo(tab: BrowserTab, width: Int, height: Int) -> Bool {
  toasts = tab.bounding_boxes(css(".toast"))
  tab.bounding_boxes(css(undo_buttons)).all(undo => {
    is_in_sight(undo, width, height)
      and min(undo.width, undo.height) >= 24.0
      and toasts.count(toast => toast.overlaps(undo)) == 1
  })
}

test "whatever is undone, and however much, every Undo is on the screen and brings it back" {
  set_time_limit(240s)
  (width, height) = each((320, 568), (390, 844), (568, 320), (844, 340), (1024, 600))
  tab = open_window(width, height, has_touch: true)
  tab.store(:local, "learned", json.encode(Lesson.all))
  tab.store(:local, "harp", `{"set_aside":{"blow":[-1,0,0,0,0,0,0,0,0,0]}}`)
  show_songbook(tab)
  for i in 0..14 { save_riff(tab, random_name(width + i), "-2 -3 4") }
  names = riff_names(tab)

  // The keyboard reaches the buttons that toasts have covered.
  for _ in names {
    tab.press_in(css(".songs li:first-child button"), "enter")
    tab.press_in("Delete", "enter")
    expect can_press_every_undo(tab, width, height)
  }

  for (panel, button) in [("Retune", "Raise draw 3"), ("Learn", "Ride another night")] {
    tab.press_in(panel, "enter")
    tab.press_in(button, "enter")
  }

  for _ in 0..names.size + 2 {
    expect can_press_every_undo(tab, width, height)
    tab.click(css(".toast:last-child button", text: "Undo"))
  }

  expect tab.count(css(".line .learned")) == 8
  tab.press_in("Retune", "enter")
  expect tab.texts(css(".retuned")) == ["B3"]
  tab.press_in("Songbook", "enter")
  expect riff_names(tab) == names
}
