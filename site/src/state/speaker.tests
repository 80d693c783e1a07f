import test_tabs { open_tab, role }
import ../helpers { Listener, point, rung }
import ../rules/mouth { Mouth }
import ../rules/playing { Playing }

with test_tabs, Speakers = Listener {}

test "the speakers are left alone until the first key, and then play what the player does" {
  tab = open_tab("/")
  point(tab, 3.0, y: rung(2.0))
  expect Speakers.cue is none
  tab.key_down("d")
  tab.key_down("a")
  expect Speakers.cue?.playing
    == Playing { lips: Mouth { first: 3, last: 3 }, breath: :draw, pull: 200, is_cupped: true }
  tab.key_up("d")
  expect Speakers.cue?.playing.breath is none
  expect tab.count(role(:alert)) == 0
}

test "the rails are heard until they're switched off, and the bass follows the key of the blues" {
  tab = open_tab("/")
  tab.press("d")
  expect Speakers.cue?.has_rails == true and Speakers.cue?.bass_key is none
  tab.click("Rails")
  tab.click("Bass")
  expect Speakers.cue?.has_rails == false and Speakers.cue?.bass_key == 7
  tab.click("Retune")
  tab.type("Blues key", "D")
  expect Speakers.cue?.bass_key == 2
}

test "Mute silences the page, and so does hiding its tab" {
  tab = open_tab("/")
  tab.click("Mute")
  expect Speakers.cue?.is_muted == true
  tab.click("Mute")
  expect Speakers.cue?.is_muted == false
  tab.hide()
  expect Speakers.cue?.is_muted == true
}

test "a browser that has no sound says so" {
  Speakers.is_deaf = true
  tab = open_tab("/")
  tab.press("d")
  expect tab.has_text(role(:alert), "wouldn't start the sound")
}
