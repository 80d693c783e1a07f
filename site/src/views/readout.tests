import sim { always }
import test_tabs { css, open_tab, wait }
import ../helpers {
  Listener, lit_rungs, open_bench, open_window, point, prompt, readout, rung, sounding, three_wide,
}
import ../sound/speakers { Speakers }

with test_tabs, Speakers = Listener {}

test "the readout names a chord, a bend, and the cracks between notes" {
  tab = open_tab("/")
  tab.key_down("d")
  point(tab, 2.0, y: three_wide)
  expect readout(tab) == "D4 G4 B4 draw 1–3"
  tab.key_down("s")
  expect readout(tab) == "D♭4 F♯4 B♭4 draw 1–3, bent 1 semitone"
  point(tab, 7.0, y: three_wide)
  expect readout(tab) == "A♭5 B5 D6 draw 6–8, bent 1 semitone"
  tab.key_up("s")
  point(tab, 3.0, y: rung(2.0))
  expect readout(tab) == "A4 draw 3, bent 2 semitones"
  point(tab, 3.0, y: rung(0.5))
  expect readout(tab) == "B4~B♭4 draw 3, bent 50 cents"
  point(tab, 5.0, y: rung(3.0))
  expect readout(tab) == "F5~E5 draw 5, bent as far as it goes"
}

test "a bend is measured from the reed as it's tuned" {
  tab = open_bench()
  tab.click("Raise draw 4")
  tab.key_down("d")
  expect readout(tab) == "E♭5 draw 4"
  tab.key_down("s")
  expect readout(tab) == "D5 draw 4, bent 1 semitone"
}

test "with vibrato, the readout and the chart stay on the note that's held" {
  tab = open_tab("/")
  for key in ["d", "v"] { tab.key_down(key) }
  always(
    () => readout(tab) == "D5 draw 4, vibrato" and lit_rungs(tab) == ["draw D5"],
    () => wait(2500ms),
  )
  expect Speakers.cue?.playing.has_vibrato == true and Speakers.cue?.playing.pull == 0
  tab.key_up("v")
  expect readout(tab) == "D5 draw 4" and Speakers.cue?.playing.has_vibrato == false
}

test "vibrato comes last in the readout, on a bend, a cupped note or a chord" {
  tab = open_tab("/")
  point(tab, 3.0, y: rung(1.0))
  tab.pointer_down()
  tab.key_down("v")
  expect readout(tab) == "B♭4 draw 3, bent 1 semitone, vibrato"
  tab.pointer_up()
  point(tab, 8.0)
  for key in ["a", "f"] { tab.key_down(key) }
  expect readout(tab) == "E6 blow 8, vibrato" and Speakers.cue?.playing.is_cupped == true
  point(tab, 2.0, y: three_wide)
  tab.key_down("d")
  expect readout(tab) == "D4 G4 B4 draw 1–3, vibrato"
}

test "on a narrow phone, a long prompt leaves room for a bent note with vibrato" {
  set_time_limit(120s)
  tab = open_tab("/")
  tab.resize(each(320, 390), 640)
  tab.click("The first bend")
  for key in ["d", "v"] { tab.key_down(key) }
  wait(100ms)
  tab.press("left")
  tab.key_down("s")
  expect readout(tab) == "B♭4 draw 3, bent 1 semitone, vibrato"
  expect prompt(tab) == "Next: draw 4, bent 1 semitone"
  line = tab.bounding_box(css(".readout"))
  for box in tab.bounding_boxes(css(".now, .prompt, meter")) {
    expect box.height <= line.height and box.x + box.width <= line.x + line.width
  }
}

test "vibrato makes no sound by itself, and uses no air" {
  tab = open_tab("/")
  tab.key_down("v")
  wait(2s)
  expect tab.attribute("Vibrato", "aria-pressed") == "true" and Speakers.cue?.playing.breath is none
  expect readout(tab) == "Press a note, or hold Draw or Blow."
  expect tab.attribute(css("meter"), "value") == "8000"
  tab.key_down("d")
  wait(7950ms)
  expect readout(tab) == "D5 draw 4, vibrato"
  wait(100ms)
  expect readout(tab) == "Your lungs are full. Blow, or rest."
}

test "a long draw fills the lungs and falls silent, and a blow makes room again" {
  tab = open_tab("/")
  tab.key_down("d")
  wait(7950ms)
  expect sounding(tab) == "draw 4"
  wait(1s)
  expect readout(tab) == "Your lungs are full. Blow, or rest." and sounding(tab) == ""
  expect Speakers.cue?.playing.breath is none
  tab.key_down("f")
  wait(15s)
  expect readout(tab) == "C5 blow 4" and tab.attribute(css("meter"), "value") == "1000"
  wait(2s)
  expect readout(tab) == "You're out of air. Draw, or rest."
}

test "resting brings the lungs back to half full" {
  tab = open_tab("/")
  tab.key_down("f")
  wait(9s)
  tab.key_up("f")
  wait(2100ms)
  expect tab.attribute(css("meter"), "value") == "8000"
}

test "a touch screen asks for a tap until the speakers are allowed, in words that fit" {
  (width, height) = each((320, 640), (568, 320))
  tab = open_window(width, height, has_touch: true)
  expect readout(tab) == "Tap once for sound"
  (line, chart) = (tab.bounding_box(css(".readout")), tab.bounding_box(css(".chart")))
  expect tab.bounding_box(css(".now")).height <= line.height
  tab.tap(css(".readout"))
  expect readout(tab) == "Press a note, or hold Draw or Blow."
  expect tab.bounding_box(css(".chart")) == chart
}
