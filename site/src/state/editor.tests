import test_tabs { css, role }
import ../helpers {
  Listener, hold, open_songbook, played, prompt, reopen_songbook, retune_to, riff_names, save_riff,
  steps, written,
}
import ../sound/speakers { Speakers }

with test_tabs, Speakers = Listener {}

test "Edit shows the name, and the tab as the page writes it" {
  tab = open_songbook()
  save_riff(tab, "Porch", `-2 -3' 4:2 -4’:1 -4 . 3 10" -123 8910`)
  reopen_songbook(tab)
  expect written(tab, "Porch") == "−2 −3′ 4:2 −4′:1 −4 . 3 10′′ −123 8910"
  tab.click("Edit")
  expect tab.value("Name") == "Porch" and tab.is_focused("Name") and prompt(tab) == ""
}

test "Edit names a note that's out of reach, and Cancel leaves the riff as it was" {
  tab = open_songbook()
  save_riff(tab, "Porch", "-5 -2 3 -3 -45")
  retune_to(tab, "Natural minor")
  tab.click("Edit")
  expect tab.value("Tab") == "−5 −2 3 B4 −45"
  tab.type("Name", "Attic")
  tab.type("Tab", "4")
  tab.click("Cancel")
  expect tab.is_focused("New riff")
  retune_to(tab, "Richter")
  expect steps(tab) == "−5 −2 3 −3 −45" and riff_names(tab) == ["Porch"]
}

test "Save reads an edit in the tuning that it was opened in" {
  tab = open_songbook()
  save_riff(tab, "Porch", "-5 -2 3 -3 -45")
  retune_to(tab, "Country")
  tab.click("Edit")
  expect tab.value("Tab") == "−5′ −2 3 −3 −45" and tab.count(css(".tuning")) == 0
  (added, read) = each(("", ""), (" -5", " ?"))
  if added != "" { tab.type("Tab", "−5′ −2 3 −3 −45{added}") }
  retune_to(tab, "Richter")
  expect tab.texts(css(".tuning")) == ["This tab is still written for Country."]
  tab.click("Save")
  expect tab.count(role(:alert)) == 0 and steps(tab) == "−5 −2 3 −3 −45{read}"
  expect tab.texts(css(".riff small"))[0] == "F5"
}

test "a new name leaves a riff's holes, its place in the list, and how far it has been played" {
  tab = open_songbook()
  save_riff(tab, "Porch", "4 3:7 B♭5")
  save_riff(tab, "Attic", "4")
  tab.click("Porch")
  hold(tab, "f")
  retune_to(tab, "Paddy Richter")
  tab.click("Edit")
  expect tab.value("Tab") == "4 −2:7 B♭5"
  tab.type("Name", "Stoop")
  tab.click("Save")
  expect riff_names(tab) == ["Attic", "Stoop"] and played(tab) == "4"
  retune_to(tab, "Richter")
  expect written(tab, "Stoop") == "4 3:7 B♭5"
}

test "an edit that's refused keeps its text, and one that's saved starts the riff over" {
  tab = open_songbook()
  save_riff(tab, "Porch", "4 -4 5")
  hold(tab, "f")
  hold(tab, "d")
  tab.click("Edit")
  tab.type("Tab", "6 6'")
  tab.click("Save")
  expect tab.has_text(role(:alert), "Step 2") and tab.value("Tab") == "6 6'"
  tab.type("Tab", "6")
  tab.click("Save")
  expect prompt(tab) == "Next: blow 6"
  reopen_songbook(tab)
  expect riff_names(tab) == ["Porch"] and written(tab, "Porch") == "6"
}
