import test_tabs { BrowserTab, css, wait }
import ../helpers {
  Listener, hold, is_in_sight, open_songbook, played, point, prompt, readout, reopen_songbook,
  retune_to, riff_names, rung, save_riff, scroll, set_tuning, sounding, steps, three_wide, written,
}
import ../rules/tunings { Tuning }
import ../sound/speakers { Speakers }

with test_tabs, Speakers = Listener {}

fn stop_button() -> Text { css(".readout button", text: "Stop") }

test "a take keeps notes, bends, chords and rests, and ends at Stop or on leaving the panel" {
  tab = open_songbook()
  tab.click("Record")
  expect tab.is_focused("Record")
  wait(2s)
  tab.key_down("d")
  wait(625ms)
  tab.key_down("s")
  wait(415ms)
  for key in ["d", "s"] { tab.key_up(key) }
  wait(625ms)
  point(tab, 2.0, y: three_wide)
  hold(tab, "f", time: 1250ms)
  wait(1s)
  point(tab, 6.0)
  hold(tab, "f", time: 20ms)
  wait(1s)
  tab.click(stop_button())
  expect written(tab, "Take 1") == "−4 −4′:2 . 123:6"

  tab.click("Record")
  point(tab, 3.0)
  hold(tab, "f", time: 80ms)
  tab.click("Retune")
  expect tab.count(stop_button()) == 0
  tab.click("Songbook")
  expect riff_names(tab) == ["Take 2", "Take 1"] and written(tab, "Take 2") == "3:1"

  tab.click("Record")
  wait(1s)
  tab.click(stop_button())
  reopen_songbook(tab)
  expect riff_names(tab) == ["Take 2", "Take 1"]
}

test "slides, blips, cupping and a chord's bend begin no step" {
  tab = open_songbook()
  tab.click("Record")
  point(tab, 3.0, y: rung(0.0))
  tab.key_down("d")
  wait(200ms)
  hold(tab, "a", time: 200ms)
  for (depth, time) in [(0.5, 375ms), (1.0, 50ms), (2.0, 625ms)] {
    point(tab, 3.0, y: rung(depth))
    wait(time)
  }

  tab.key_up("d")
  wait(600ms)
  hold(tab, "f", time: 50ms)
  wait(600ms)
  point(tab, 2.0, y: three_wide)
  tab.key_down("d")
  wait(200ms)
  for key in ["s", "a"] { hold(tab, key, time: 200ms) }
  tab.click(stop_button())
  tab.key_up("d")
  expect written(tab, "Take 1") == "−3:4 −3′′ .:6 −123"
}

test "a fresh breath is a new step, and a note ends when the lungs do" {
  tab = open_songbook()
  tab.click("Record")
  hold(tab, "d", time: 10s)
  wait(3s)
  hold(tab, "f", time: 625ms)
  wait(30ms)
  hold(tab, "f", time: 625ms)
  tab.click(stop_button())
  expect written(tab, "Take 1") == "−4:38 .:24 4 4"
}

test "Show me isn't recorded, and a riff asks for nothing during a take" {
  tab = open_songbook()
  save_riff(tab, "Porch", "4 5 6")
  tab.click("Show me")
  tab.click("Record")
  expect sounding(tab) == "" and prompt(tab) == "Recording" and tab.count(css(".rung.wanted")) == 0
  tab.click("Show me")
  wait(700ms)
  expect sounding(tab) == "blow 5"

  // Pressing the panel's own tab isn't leaving it.
  tab.click("Songbook")
  hold(tab, "f", time: 625ms)
  expect played(tab) == ""

  // Nor does Record start the take over.
  tab.press_in("Record", "enter")
  tab.click(stop_button())
  expect written(tab, "Take 1") == "4"
}

test "a take doesn't keep the vibrato, and Show me never has it" {
  tab = open_songbook()
  tab.click("Record")
  tab.key_down("d")
  wait(300ms)
  hold(tab, "v", time: 700ms)
  wait(250ms)
  tab.key_up("d")
  tab.click(stop_button())
  expect written(tab, "Take 1") == "−4:6"

  tab.key_down("v")
  tab.click("Show me")
  for _ in 0..12 {
    wait(100ms)
    expect readout(tab) == "D5 draw 4" and Speakers.cue?.playing.has_vibrato == false
  }

  wait(100ms)
  expect sounding(tab) == "" and tab.attribute("Vibrato", "aria-pressed") == "true"
}

// The vibrato comes or goes every 20 ms, which is well within the time that a note takes to count.
fn play_phrase(tab: BrowserTab, uses_vibrato: Bool) {
  for (keys, pulses) in [("d", 9), ("f", 1), ("", 4), ("d s", 2), ("f", 2)] {
    for key in keys.words() { tab.key_down(key) }
    for _ in 0..pulses {
      if uses_vibrato { hold(tab, "v", time: 20ms) } else { wait(20ms) }
      wait(20ms)
    }

    for key in keys.words() { tab.key_up(key) }
  }
}

test "a phrase gives the same take, and counts the same in practice, with vibrato or without" {
  set_time_limit(120s)
  uses_vibrato = each(false, true)
  tab = open_songbook()
  tab.click("Record")
  play_phrase(tab, uses_vibrato)
  tab.click(stop_button())
  expect written(tab, "Take 1") == "−4:2 .:1 −4′:1 4:1"
  save_riff(tab, "Porch", "-4 -4' 4 4")
  play_phrase(tab, uses_vibrato)
  expect played(tab) == "−4 −4′ 4"
}

test "a take keeps the notes that were heard, and has the lowest number that's free" {
  tab = open_songbook()
  for name in ["Take 1", "Take 3"] { save_riff(tab, name, "4") }
  tab.click("Record")
  point(tab, 5.0)
  hold(tab, "d")
  set_tuning(tab, Tuning.country.harp())
  hold(tab, "d")
  tab.click(stop_button())
  expect riff_names(tab) == ["Take 2", "Take 3", "Take 1"] and steps(tab) == "−5′ −5"
  retune_to(tab, "Richter")
  expect written(tab, "Take 2") == "−5:1 F♯5:1"
}

test "the 200th step ends the take, with its whole length" {
  set_time_limit(240s)
  tab = open_songbook()
  tab.click("Record")
  for i in 0..199 {
    hold(tab, if i % 2 == 0 { "f" } else { "d" })
  }

  hold(tab, "d", time: 625ms)
  expect tab.count(stop_button()) == 0
  expect written(tab, "Take 1") == "4:1 −4:1 ".repeat(99) + "4:1 −4"
}

test "a phone shows Stop with the chart and the pads, and a take doesn't move the chart" {
  tab = open_songbook()
  (width, height) = each((390, 844), (320, 844))
  tab.resize(width, height)
  scroll(tab, -2000.0)
  chart = tab.bounding_box(css(".chart"))
  tab.click("Record")
  scroll(tab, -2000.0)
  for part in [stop_button(), css(".chart"), css(".pads")] {
    expect is_in_sight(tab.bounding_box(part), width, height)
  }

  expect tab.bounding_box(css(".chart")) == chart
  hold(tab, "f")
  tab.click(stop_button())
  expect riff_names(tab) == ["Take 1"] and tab.bounding_box(css(".chart")) == chart
}
