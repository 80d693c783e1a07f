import test_tabs { css, role }
import ../helpers { Listener, open_songbook, reopen_songbook, riff_names, save_riff, sounding }
import ../sound/speakers { Speakers }

with test_tabs, Speakers = Listener {}

test "typed riffs are listed newest first, may share a name, and are kept between visits" {
  tab = open_songbook()
  expect riff_names(tab).is_empty() and tab.has_text(css("aside"), "No riffs yet")
  for name in ["Porch", " Attic ", "Porch", "Yard"] {
    tab.click("New riff")
    tab.type("Name", name)
    tab.paste("Tab", "4\n-4")
    tab.click("Save")
  }

  expect riff_names(tab) == ["Yard", "Porch", "Attic", "Porch"]
  reopen_songbook(tab)
  expect riff_names(tab) == ["Yard", "Porch", "Attic", "Porch"]
}

test "wrong tab is refused at its step, with the text left in the box and nothing saved" {
  set_time_limit(120s)
  tab = open_songbook()
  for word in ["-13", "11", "12345", "-23'", "6'", "-4''", "-5'", "5:0", "C3"] {
    save_riff(tab, "Porch", "4 {word}")
    expect tab.has_text(role(:alert), "Step 2 ({word}) is wrong. ")
    expect tab.value("Tab") == "4 {word}" and tab.value("Name") == "Porch"
    tab.click("Cancel")
  }

  for (text, why) in [
    (". .", "A riff can’t be all rests."),
    ("", "Write at least one step."),
    ("4 ".repeat(201), "Step 201 (4) is wrong. A riff has 200 steps at most."),
  ] {
    save_riff(tab, "Porch", text)
    expect tab.texts(role(:alert)) == [why] and tab.value("Tab") == text
    tab.click("Cancel")
  }

  reopen_songbook(tab)
  expect riff_names(tab).is_empty()
}

test "a blank name is refused, and each refusal goes once it's mended" {
  tab = open_songbook()
  save_riff(tab, " \u{a0}", "4 x")
  expect tab.count(role(:alert)) == 2
  tab.type("Tab", "4")
  tab.click("Save")
  expect tab.texts(role(:alert)) == ["Give the riff a name."] and tab.value("Tab") == "4"
  tab.type("Name", "Porch")
  tab.press("enter")
  expect riff_names(tab) == ["Porch"] and tab.is_focused("New riff")
}

test "changing panels keeps the text, and a new riff is read in the tuning in use at Save" {
  tab = open_songbook()
  save_riff(tab, "Porch", "4 -5'")
  tab.click("Retune")
  tab.type("Tuning", "Country")
  tab.click("Songbook")
  expect tab.value("Name") == "Porch" and tab.value("Tab") == "4 -5'"
  tab.click("Save")
  expect riff_names(tab) == ["Porch"]
}

test "typing never plays the harmonica, or moves the mouth, the hands or the bend" {
  tab = open_songbook()
  tab.click("New riff")
  expect tab.is_focused("Name")
  field = each("Name", "Tab")
  tab.focus(field)
  before = Speakers.cue?.playing
  for key in "s a d space f a d left left down down up up up right".words() {
    tab.key_down(key)
    expect Speakers.cue?.playing == before and tab.count(css(".pad[aria-pressed=true]")) == 0
    tab.key_up(key)
  }

  expect tab.value(field) == "sad fad"
  tab.click("Cancel")
  tab.key_down("d")
  expect sounding(tab) == "draw 4" and Speakers.cue?.playing.pull == 0
}

test "typing a V never presses the Vibrato pad" {
  tab = open_songbook()
  tab.click("New riff")
  for key in "v i v i d".words() {
    tab.key_down(key)
    expect tab.attribute("Vibrato", "aria-pressed") == "false"
    tab.key_up(key)
  }

  expect tab.value("Name") == "vivid"
}

test "a key that was down before typing began is still let go" {
  tab = open_songbook()
  tab.key_down("d")
  tab.click("New riff")
  expect sounding(tab) == "draw 4"
  if each(true, false) { tab.key_up("d") } else { tab.key_down("meta") }
  expect sounding(tab) == ""
}
