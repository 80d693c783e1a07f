import json
import sim { always }
import test_tabs { css, open_blank_tab, open_tab, wait }
import ../helpers {
  Listener, hold, lit_rungs, open_bench, played, point, press_the_ringed_note, prompt, readout,
  rung, sounding, three_wide, two_wide,
}
import ../sound/speakers { Speakers }

with test_tabs, Speakers = Listener {}

test "pressing each ringed note learns the first lesson, which is remembered" {
  set_time_limit(120s)
  tab = open_tab("/")
  expect prompt(tab) == "Next: blow 4" and tab.texts(css(".rung.wanted")) == ["blow C5"]
  for _ in 0..7 { press_the_ringed_note(tab) }
  expect played(tab) == "4 −4 5 −5 6 −6 −7" and tab.count(css(".learned")) == 0
  press_the_ringed_note(tab)
  expect prompt(tab) == "You have it!" and tab.texts(css(".learned button")) == ["Out and in"]
  tab.click("Next lesson")
  expect prompt(tab) == "Next: draw 1–3" and played(tab) == ""
  tab.reload()
  expect tab.texts(css("h2")) == ["Chug along"]
}

test "a wrong note costs nothing, and the right one has to last a moment" {
  tab = open_tab("/")
  hold(tab, "d")
  tab.press("f")
  wait(1s)
  expect played(tab) == ""
  hold(tab, "f")
  expect played(tab) == "4"
  tab.click("From the top")
  expect played(tab) == ""
}

test "a chord that comes twice needs two breaths, on just those holes" {
  tab = open_tab("/")
  tab.click("Chug along")
  expect tab.texts(css(".rung.wanted")) == ["draw D4", "draw G4", "draw B4"]
  point(tab, 3.0, y: three_wide)
  hold(tab, "d")
  expect played(tab) == ""
  point(tab, 2.0, y: three_wide)
  tab.key_down("d")
  wait(1s)
  expect played(tab) == "−123"
  tab.key_up("d")
  for key in ["d", "f"] { hold(tab, key) }
  expect played(tab) == "−123 −123 123"
}

test "a chord counts though it's bent" {
  tab = open_tab("/")
  tab.click("Chug along")
  point(tab, 2.0, y: three_wide)
  tab.key_down("s")
  for _ in 0..2 {
    tab.key_down("d")
    wait(200ms)
    expect readout(tab) == "D♭4 F♯4 B♭4 draw 1–3, bent 1 semitone"
    tab.key_up("d")
  }

  expect played(tab) == "−123 −123" and prompt(tab) == "Next: blow 1–3"
}

test "Show me plays the whistle with no break in the breath" {
  tab = open_tab("/")
  tab.click("The whistle")
  tab.click("Show me")
  for _ in 0..3 {
    for (is_cupped, time) in [(true, 208ms), (false, 833ms)] {
      expect Speakers.cue?.playing.is_cupped == is_cupped
      always(() => sounding(tab) == "draw 3 4", () => wait(time - 1ms))
      expect Speakers.cue?.playing.is_cupped == is_cupped
      wait(1ms)
    }
  }

  expect sounding(tab) == "" and prompt(tab) == "Next: draw 3–4, cupped"
}

test "the whistle is one long draw, with the hands closing and opening" {
  tab = open_tab("/")
  tab.click("The whistle")
  point(tab, 3.5, y: two_wide)
  tab.key_down("d")
  wait(200ms)
  expect played(tab) == ""
  for _ in 0..3 {
    hold(tab, "a")
    wait(100ms)
  }

  expect prompt(tab) == "You have it!"
}

test "a press on a rung's top or bottom pixel is in tune, and counts" {
  tab = open_tab("/")
  tab.click("The blues scale")
  b_flat = css("ol[aria-label='Hole 3'] li", text: "bend B♭4")
  for y in [0.5, tab.bounding_box(b_flat).height - 0.5] {
    press_the_ringed_note(tab)
    tab.point_at(b_flat, 30.0, y)
    tab.pointer_down()
    wait(100ms)
    expect Speakers.cue?.playing.pull == 100 and played(tab) == "−2 −3′"
    tab.point_at(b_flat, 30.0, y + 3.0)
    expect Speakers.cue?.playing.pull == 100
    point(tab, 3.0, y: rung(1.5) + 5.0)
    expect Speakers.cue?.playing.pull == 178
    point(tab, 3.0, y: rung(2.0))
    expect Speakers.cue?.playing.pull == 200 and lit_rungs(tab) == ["bend A4"]
    tab.pointer_up()
    tab.click("From the top")
  }
}

test "Show me plays the riff without learning it, and gives way to the player" {
  tab = open_tab("/")
  tab.click("The first bend")
  tab.click("Show me")
  wait(700ms)
  expect lit_rungs(tab) == ["bend D♭5"] and played(tab) == "−4′"
  expect Speakers.cue?.playing.pull == 100
  wait(5s)
  expect sounding(tab) == "" and played(tab) == "" and tab.count(css(".learned")) == 0

  tab.click("Show me")
  tab.press("f")
  expect sounding(tab) == "" and tab.is_visible("Show me")
}

test "the missing note holds its lesson up until a reed is retuned" {
  set_time_limit(120s)
  tab = open_tab("/")
  tab.click("The missing note")
  for _ in 0..3 { press_the_ringed_note(tab) }
  expect prompt(tab) == "Next: retune to reach B♭5" and tab.count(css(".rung.wanted")) == 0
  tab.click("Retune a reed")
  tab.click("Raise draw 6")
  tab.click("Raise draw 6")
  tab.click("Learn")
  expect prompt(tab) == "Next: draw 6, bent 1 semitone" and not tab.is_visible("Retune a reed")
  for _ in 0..4 { press_the_ringed_note(tab) }
  expect tab.texts(css(".learned button")) == ["The missing note"]
}

test "a riff is written and shown for the harmonica as it's tuned" {
  tab = open_bench()
  tab.click("Raise draw 6")
  tab.click("Raise draw 6")
  tab.click("Learn")
  tab.click("The missing note")
  expect tab.texts(css(".riff b")).join(" ") == "−4 −5 6 −6′ 6 −5 6"
  expect tab.texts(css(".riff .bend small")) == ["B♭5"]
  tab.click("Show me")
  wait(1400ms)
  expect lit_rungs(tab) == ["bend B♭5"]
}

test "away from the Learn panel, nothing is asked for or counted" {
  tab = open_tab("/")
  tab.click("Retune")
  hold(tab, "f")
  expect prompt(tab) == "" and tab.count(css(".rung.wanted")) == 0
  tab.click("Learn")
  expect played(tab) == ""
}

test "the last lesson brings the sunrise, and another night starts afresh" {
  set_time_limit(120s)
  tab = open_blank_tab()
  learned = `["scale","chug","going_home","whistle","blues_scale","missing_note","sunrise"]`
  tab.store(:local, "learned", learned)
  tab.visit("/")
  expect tab.texts(css("h2, .clock")) == ["The first bend", "5 am. 1 lesson until sunrise."]
  for _ in 0..7 { press_the_ringed_note(tab) }
  expect tab.has_text(css(".clock"), "6 am. The sun is up") and not tab.is_visible("Next lesson")
  expect tab.attribute(css(".landscape"), "data-hours") == "8"
  tab.click("Ride another night")
  expect tab.texts(css("h2, .clock")) == ["Out and in", "10 pm. 8 lessons until sunrise."]
}

test "another night can be undone for ten seconds, which brings back every lesson" {
  tab = open_blank_tab()
  tab.store(:local, "learned", json.encode(Lesson.all))
  tab.visit("/")
  tab.click("Ride another night")
  expect tab.texts(css(".clock strong")) == ["10 pm."]
  wait(9900ms)
  tab.click("Undo")
  expect tab.texts(css(".clock strong")) == ["6 am."] and tab.count(css(".learned")) == 8
  tab.reload()
  expect tab.texts(css(".clock strong")) == ["6 am."] and tab.count(css(".learned")) == 8

  tab.click("Ride another night")
  wait(10100ms)
  expect not tab.is_visible("Undo")
  tab.reload()
  expect tab.texts(css(".clock strong")) == ["10 pm."] and tab.count(css(".learned")) == 0
}
