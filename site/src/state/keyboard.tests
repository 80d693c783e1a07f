import test_tabs { BrowserTab, css, open_tab }
import ../helpers { Listener, lit_rungs, sounding }
import ../sound/speakers { Speakers }

with test_tabs, Speakers = Listener {}

fn press_all(tab: BrowserTab, keys: Str) {
  for key in keys.words() { tab.press(key) }
}

test "the arrows slide, bend and widen the mouth" {
  tab = open_tab("/")
  tab.key_down("d")
  press_all(tab, "left down down")
  expect lit_rungs(tab) == ["bend A4"]
  press_all(tab, "up up up up")
  expect sounding(tab) == "draw 2 3 4"
  press_all(tab, "left left left right")
  expect sounding(tab) == "draw 2 3 4"
  press_all(tab, "right right right right right right right down down")
  expect sounding(tab) == "draw 9"
}

test "one press of the up arrow eases a bend, however often the down arrow was pressed" {
  tab = open_tab("/")
  tab.key_down("d")
  press_all(tab, "down down down down up")
  expect lit_rungs(tab) == ["bend D♭5"]
}

test "one press of the up arrow eases a bend that was brought from a longer ladder" {
  tab = open_tab("/")
  tab.key_down("d")
  press_all(tab, "left down down down down right up")
  expect lit_rungs(tab) == ["bend D♭5"]
}

test "the arrows leave the mouth alone while they're choosing a panel" {
  tab = open_tab("/")
  tab.press_in("Learn", "left")
  tab.key_down("f")
  expect tab.is_visible("Why it bends") and sounding(tab) == "blow 4"
}

test "the down arrow bends after a panel's tab has been clicked" {
  tab = open_tab("/")
  tab.click("How to play")
  tab.key_down("d")
  tab.press("down")
  expect lit_rungs(tab) == ["bend D♭5"]
}

test "pressing the harmonica takes the arrows back from the panels" {
  tab = open_tab("/")
  tab.click("Retune")
  tab.click(css(".hole", text: "7"))
  tab.press("right")
  tab.key_down("f")
  expect sounding(tab) == "blow 8" and tab.is_visible("Tuning")
}

test "the Command key lets go of a note whose own key might never be reported" {
  tab = open_tab("/")
  tab.key_down("d")
  expect sounding(tab) == "draw 4"
  tab.key_down("meta")
  expect sounding(tab) == ""
}

test "leaving the tab lets go of every key" {
  tab = open_tab("/")
  tab.key_down("d")
  tab.hide()
  tab.show()
  expect sounding(tab) == ""
}
