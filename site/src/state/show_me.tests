import test_tabs { BrowserTab, becomes_true, css, open_tab, wait }
import ../helpers {
  Listener, hold, open_bench, open_songbook, riff_names, save_riff, set_tuning, sounding, steps,
}
import ../rules/tunings { Tuning }
import ../sound/mixer { Cue }
import ../sound/speakers { Speakers }

with test_tabs, Speakers = Listener {}

// The riff has been begun, so that From the top is offered.
fn show_porch() -> BrowserTab {
  tab = open_songbook()
  save_riff(tab, "Attic", "4")
  save_riff(tab, "Porch", "-4:99 5")
  hold(tab, "d")
  tab.click("Show me")
  wait(100ms)
  expect sounding(tab) == "draw 4"
  tab
}

fn change_porch_elsewhere(button: Str) {
  other = open_songbook()
  expect becomes_true(5s, () => riff_names(other).has("Porch"))
  other.click("Porch")
  other.click(button)
  if button == "Edit" {
    other.type("Tab", "7")
    other.click("Save")
  }
}

test "a lesson's Show me ends at Stop, or on going to a lesson or a panel, or to the top" {
  tab = open_tab("/")
  hold(tab, "f")
  tab.click("Show me")
  wait(1s)
  expect sounding(tab) == "draw 4"
  tab.click(each("Stop", "Retune", "Chug along", "Out and in", "From the top"))
  expect sounding(tab) == ""
}

test "a riff's Show me ends if another tab retunes, or if the player turns to something else" {
  set_time_limit(120s)
  tab = show_porch()
  match each(
    "",
    "Attic",
    "Porch",
    "From the top",
    "New riff",
    "Edit",
    "Delete",
    "Record",
    "Learn",
  ) {
    "" => set_tuning(tab, Tuning.country.harp())
    button => tab.click(button)
  }

  expect sounding(tab) == "" and Speakers.cue?.playing.breath is none
}

test "a riff's Show me ends if another tab edits or deletes the riff" {
  set_time_limit(120s)
  tab = show_porch()
  change_porch_elsewhere(each("Edit", "Delete"))
  expect becomes_true(5s, () => steps(tab) != "−4 5") and sounding(tab) == ""
}

test "a lesson's Show me plays on though another tab deletes the riff that was chosen" {
  tab = show_porch()
  tab.click("Learn")
  tab.click("Show me")
  change_porch_elsewhere("Delete")
  wait(1s)
  expect tab.is_visible("Stop") and sounding(tab) != ""
  tab.click("Songbook")
  expect riff_names(tab) == ["Attic"]
}

test "Show me plays on through its own panel's tab and an empty take, but not a take that's saved" {
  tab = open_songbook()
  save_riff(tab, "Porch", "-4:6")
  tab.click("Record")
  is_empty = each(true, false)

  // This take has the same steps as the riff.
  if not is_empty { hold(tab, "d", time: 1250ms) }
  for button in ["Show me", "Songbook"] { tab.click(button) }
  tab.press_in("Record", "enter")
  expect sounding(tab) == "draw 4"
  tab.click(css(".readout button", text: "Stop"))
  expect sounding(tab) == (if is_empty { "draw 4" } else { "" })
}

test "a reed that's being tried out stops on leaving the panel" {
  tab = open_bench()
  tab.click("Lower draw 7")
  expect sounding(tab) == "draw 7"
  tab.click("How to play")
  expect sounding(tab) == ""
}

// Remembers each hole that it has been asked to sound, however briefly.
data HoleListener { holes: List<Int> = [] }

HoleListener is Speakers {
  fn allow(self) -> Speakers.allow { :ok }

  fn play(edit self, cue: Cue) -> Speakers.play {
    if cue.playing.breath is not none { @holes.push(cue.playing.lips.first) }
    :playing
  }
}

test "while the player breathes, not a moment of Show me or a try-out reaches the speakers"
    with Speakers = HoleListener {} {
  tab = open_tab("/")
  tab.key_down("d")
  for button in ["Chug along", "Show me", "Retune", "Lower draw 7"] {
    tab.click(button)
    wait(100ms)
  }

  expect not Speakers.holes.is_empty() and Speakers.holes.all(hole => hole == 4)
}
