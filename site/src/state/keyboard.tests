import test_tabs { BrowserTab, css, open_tab }
import ../helpers { Listener, lit_rungs, open_bench, sounding }
import ../rules/pose { Arrow }
import ../sound/speakers { Speakers }

with test_tabs, Speakers = Listener {}

fn press_all(tab: BrowserTab, keys: Str) {
  for key in keys.words() { tab.press(key) }
}

test "the arrows slide, bend and widen the mouth" {
  tab = open_tab("/")
  tab.key_down("d")
  press_all(tab, "left down down")
  expect lit_rungs(tab) == ["bend A4"]
  press_all(tab, "up up up up")
  expect sounding(tab) == "draw 2 3 4"
  press_all(tab, "left left left right")
  expect sounding(tab) == "draw 2 3 4"
  press_all(tab, "right right right right right right right down down")
  expect sounding(tab) == "draw 9"
}

test "one press of the up arrow eases a bend, however often the down arrow was pressed" {
  tab = open_tab("/")
  tab.key_down("d")
  press_all(tab, "down down down down up")
  expect lit_rungs(tab) == ["bend D♭5"]
}

test "one press of the up arrow eases a bend that was brought from a longer ladder" {
  tab = open_tab("/")
  tab.key_down("d")
  press_all(tab, "left down down down down right up")
  expect lit_rungs(tab) == ["bend D♭5"]
}

test "the arrows leave the mouth alone while they're choosing a panel" {
  tab = open_tab("/")
  tab.press_in("Learn", "left")
  tab.key_down("f")
  expect tab.is_visible("Why it bends") and sounding(tab) == "blow 4"
}

test "the down arrow bends after a panel's tab has been clicked" {
  tab = open_tab("/")
  tab.click("How to play")
  tab.key_down("d")
  tab.press("down")
  expect lit_rungs(tab) == ["bend D♭5"]
}

// The holes that a blow sounds, and what has been chosen among the tabs and in the lists.
fn mouth_and_choices(tab: BrowserTab) -> (Text, List<Text>) {
  tab.key_down("f")
  holes = sounding(tab)
  tab.key_up("f")
  var choices = tab.texts(css("[role=tab][aria-selected=true]"))
  for name in ["harp", "root"] { choices.push(tab.stored(:local, name) else "") }

  (holes, choices)
}

test "wherever the focus is, an arrow either moves the mouth or makes a choice, and never both" {
  set_time_limit(120s)
  focus = each("Rails", "Retune", "Blues key", "Tuning", "Raise draw 1", "Harmonica")
  tab = open_bench()
  tab.type("Tuning", "Paddy Richter")
  for arrow in [Arrow.up, :down, :left, :right] {
    tab.click("Retune")
    tab.focus(focus)
    before = mouth_and_choices(tab)
    tab.press(arrow.name)
    after = mouth_and_choices(tab)
    expect (after.0 != before.0) != (after.1 != before.1)
  }
}

test "pressing the harmonica takes the arrows back from the panels" {
  tab = open_tab("/")
  tab.click("Retune")
  tab.click(css(".hole", text: "7"))
  tab.press("right")
  tab.key_down("f")
  expect sounding(tab) == "blow 8" and tab.is_visible("Tuning")
}

test "the Command key lets go of a note whose own key might never be reported" {
  tab = open_tab("/")
  tab.key_down("d")
  expect sounding(tab) == "draw 4"
  tab.key_down("meta")
  expect sounding(tab) == ""
}

test "leaving the tab lets go of every key" {
  tab = open_tab("/")
  tab.key_down("d")
  tab.hide()
  tab.show()
  expect sounding(tab) == ""
}

test "leaving the tab lets go of the vibrato, so the next note is steady" {
  tab = open_tab("/")
  tab.key_down("v")
  expect Speakers.cue?.playing.has_vibrato == true
  tab.hide()
  tab.show()
  tab.key_down("d")
  expect sounding(tab) == "draw 4" and Speakers.cue?.playing.has_vibrato == false
}

test "How to play tells of the vibrato" {
  tab = open_tab("/")
  tab.click("How to play")
  expect tab.has_text(css("aside"), "Hold V for a throat vibrato")
}

test "a key that's let go while the list of tunings is open doesn't drone on" {
  tab = open_bench()
  _ = tab.bounding_box("Tuning")  // This takes the test to Chromium, where the list really opens.
  tab.key_down("d")
  tab.click("Tuning")
  tab.key_up("d")
  tab.press("escape")
  expect sounding(tab) == ""
}

// A list or a menu that's open keeps a key's release from the page.
test "nothing is held once any list has been opened, in any way" {
  set_time_limit(120s)
  opener = each("click", "space", "enter", "f4", "down", "alt+down")
  tab = open_bench()
  lists = ["Blues key", "Tuning"]
  expect tab.count(css("select")) == lists.size
  for list in lists {
    tab.focus(list)
    for key in ["a", "s", "d", "v"] { tab.key_down(key) }
    expect tab.count(css(".pad[aria-pressed=true]")) == 4
    if opener == "click" { tab.click(list) } else { tab.press(opener) }
    expect tab.count(css(".pad[aria-pressed=true]")) == 0 and sounding(tab) == ""
    for key in ["a", "s", "d", "v"] { tab.key_up(key) }
    tab.press("escape")
  }
}

test "a right click lets go of a key, except on the instrument, where it opens no menu" {
  tab = open_tab("/")
  tab.key_down("d")
  for target in [css(".lips"), "Cup"] {
    tab.right_click(target)
    expect sounding(tab) == "draw 4"
  }

  tab.right_click(css("h1"))
  expect sounding(tab) == ""
}
