import random
import test_tabs { BrowserTab, css, open_tab }
import ../plain
import ../rules/harp { Harp }
import ../sound/speakers { Speakers }
import ../helpers {
  Listener, along, every_pair_of_reeds, ladder, lit_rungs, on_the_holes, open_bench, point, rung,
  set_tuning, sounding, surface, three_wide,
}

with test_tabs, Speakers = Listener {}

// How far down the surface the needle has come to rest.
fn needle_height(tab: BrowserTab) -> F64 {
  top = tab.attribute(css(".needle"), "style") else ""
  152.0 + (top.replace("--top: ", "").replace(";", "").to_float() else panic("no needle"))
}

test "the chart lists each hole's reeds, with its bends between them" {
  tab = open_tab("/")
  expect List.filled_by(10, i => ladder(tab, i + 1).join(", ")) == [
    "draw D4, bend D♭4, blow C4",
    "draw G4, bend F♯4, bend F4, blow E4",
    "draw B4, bend B♭4, bend A4, bend A♭4, blow G4",
    "draw D5, bend D♭5, blow C5",
    "draw F5, blow E5",
    "draw A5, bend A♭5, blow G5",
    "blow C6, draw B5",
    "blow E6, bend E♭6, draw D6",
    "blow G6, bend F♯6, draw F6",
    "blow C7, bend B6, bend B♭6, draw A6",
  ]
}

test "however a hole's reeds are tuned, its ladder is a plain harmonica's" {
  set_time_limit(120s)
  tab = open_tab("/")
  for tuned in every_pair_of_reeds() {
    set_tuning(tab, tuned)
    for number in 1..=10 { expect ladder(tab, number) == plain.ladder(tuned, number) }
  }
}

test "each rung is drawn where the pointer has to be to play it" {
  tab = open_tab("/")
  top = tab.bounding_box(surface()).y
  for i, box in tab.bounding_boxes(css("ol[aria-label='Hole 3'] li")) {
    expect (box.y + box.height / 2.0 - top).is_near(rung(F64(i)), 0.5)
  }
}

test "dragging down a ladder bends through its rungs, and stops short of the lower reed" {
  tab = open_tab("/")
  point(tab, 3.0, y: rung(0.0))
  tab.pointer_down()
  for i, name in ["draw B4", "bend B♭4", "bend A4", "bend A♭4"] {
    point(tab, 3.0, y: rung(F64(i)))
    expect lit_rungs(tab) == [name] and needle_height(tab) == rung(F64(i))
  }

  point(tab, 3.0, y: rung(5.5))
  expect sounding(tab) == "draw 3" and lit_rungs(tab).is_empty()
  expect needle_height(tab) == rung(3.5)
  tab.pointer_up()
  expect sounding(tab) == ""
}

test "a press on any edge of any rung plays the note that's written on it" {
  set_time_limit(240s)
  tab = open_tab("/")
  tab.resize(390, 844)

  // Their rungs are 34, 28, 24 and 22 pixels tall.
  tuned = Harp { draw: [0, 0, each(0, 1, 2, 4), 0, 0, 0, 0, 0, 0, 0] }
  set_tuning(tab, tuned)
  origin = tab.bounding_box(surface())
  for number in [3, 10] {
    for i, box in tab.bounding_boxes(css("ol[aria-label='Hole {number}'] li")) {
      for (x, y) in [(0.0, 0.0), (box.width - 0.1, box.height - 0.1)] {
        tab.point_at(surface(), box.x + x - origin.x, box.y + y - origin.y)
        tab.pointer_down()
        expect lit_rungs(tab) == [plain.ladder(tuned, number)[i]]
        expect (Speakers.cue?.playing.pull else 1) % 100 == 0
        tab.pointer_up()
      }
    }
  }
}

test "a pointer that isn't pressed slides, and Bend takes a pressed note down a semitone" {
  tab = open_tab("/")
  tab.key_down("d")
  point(tab, 3.0, y: 188.0)
  expect Speakers.cue?.playing.pull == 60
  tab.pointer_down()
  expect Speakers.cue?.playing.pull == 100
  tab.key_down("s")
  expect Speakers.cue?.playing.pull == 200
}

test "pressing a rung breathes the way that it needs, and a key overrules that" {
  tab = open_tab("/")
  point(tab, 10.0, y: rung(2.0))
  tab.pointer_down()
  expect sounding(tab) == "blow 10" and lit_rungs(tab) == ["bend B♭6"]
  tab.key_down("d")
  expect lit_rungs(tab) == ["draw A6"] and needle_height(tab) == rung(3.0)
}

test "pressing the harmonica itself breathes as the player last did" {
  tab = open_tab("/")
  point(tab, 2.0, y: three_wide)
  tab.pointer_down()
  expect lit_rungs(tab) == ["draw D4", "draw G4", "draw B4"]
  tab.pointer_up()
  tab.press("f")
  tab.pointer_down()
  expect lit_rungs(tab) == ["blow C4", "blow E4", "blow G4"]
}

test "pressing the harmonica blows after a blow that had a short draw in the middle" {
  tab = open_tab("/")
  tab.key_down("f")
  tab.press("d")
  expect sounding(tab) == "blow 4"
  tab.key_up("f")
  point(tab, 4.0)
  tab.pointer_down()
  expect sounding(tab) == "blow 4"
}

test "however keys and presses overlap, the harmonica itself breathes as was last heard" {
  set_time_limit(120s)
  var rng = random.new(each(0..4)), down = List<Text>(), last_heard: Text = "draw 4"
  tab = open_tab("/")
  for _ in 0..40 {
    what = ["d", "f", "pointer"][rng.below(3)]
    if down.has(what) {
      down.retain(other => other != what)
      if what == "pointer" { tab.pointer_up() } else { tab.key_up(what) }
    } else if what == "pointer" {
      y = [on_the_holes, on_the_holes, rung(0.0), rung(2.0)][rng.below(4)]
      point(tab, 4.0, y: y)
      tab.pointer_down()
      if y == on_the_holes { expect sounding(tab) == last_heard }
      down.push(what)
    } else {
      tab.key_down(what)
      down.push(what)
    }

    expect sounding(tab).is_empty() == down.is_empty()
    if not down.is_empty() { last_heard = sounding(tab) }
  }
}

test "S bends the higher reed by a semitone, and leaves the lower one alone" {
  tab = open_tab("/")
  tab.key_down("s")
  tab.key_down("d")
  expect lit_rungs(tab) == ["bend D♭5"]
  tab.key_down("f")
  expect lit_rungs(tab) == ["blow C5"]
}

test "a bend relaxes when the pointer leaves" {
  tab = open_tab("/")
  point(tab, 2.0, y: rung(2.0))
  tab.key_down("d")
  expect lit_rungs(tab) == ["bend F4"]
  tab.hover(css("h1"))
  expect lit_rungs(tab) == ["draw G4"]
}

test "a second finger takes the mouth over, and an interrupted touch falls silent" {
  tab = open_tab("/")
  tab.finger_down(surface(), along(tab, 2.0), rung(0.0))
  tab.finger_down(surface(), along(tab, 8.0), rung(0.0), finger: 2)
  tab.finger_move(surface(), along(tab, 3.0), rung(1.0))
  expect sounding(tab) == "blow 8"
  tab.finger_up()
  expect lit_rungs(tab) == ["blow E6"]
  tab.cancel_touch()
  expect sounding(tab) == ""
}

test "one thumb can hold pads while another finger slides and bends" {
  tab = open_tab("/")
  tab.finger_down("Blow", 20.0, 20.0)
  tab.finger_down(surface(), along(tab, 2.0), rung(0.0), finger: 2)
  expect lit_rungs(tab) == ["blow E4"]
  tab.finger_move(surface(), along(tab, 8.0), rung(1.0), finger: 2)
  expect lit_rungs(tab) == ["bend E♭6"]
  tab.finger_up(finger: 2)
  expect lit_rungs(tab) == ["blow E6"]
  tab.cancel_touch()
  expect sounding(tab) == ""
}

test "a taller chart's rungs are still drawn where they're played" {
  tab = open_bench()
  for _ in 0..4 { tab.click("Lower blow 3") }
  tab.hover(css("ol[aria-label='Hole 3'] li", text: "bend E4"))
  tab.pointer_down()
  expect lit_rungs(tab) == ["bend E4"]
}

test "a drag and the arrows both reach each bend of a taller ladder, and the needle follows" {
  set_time_limit(120s)
  tab = open_bench()
  for _ in 0..2 { tab.click("Lower blow 3") }
  tab.click("Raise draw 3")

  // This ladder has eight rungs, of 22 pixels each.
  point(tab, 3.0, y: 163.0)
  tab.pointer_down()
  is_dragging = each(true, false)
  for i, name in ["B4", "B♭4", "A4", "A♭4", "G4", "F♯4"] {
    y = 185.0 + 22.0 * F64(i)
    if is_dragging { point(tab, 3.0, y: y) } else { tab.press("down") }
    expect lit_rungs(tab) == ["bend {name}"] and needle_height(tab) == y
  }
}

test "a right click takes no breath" {
  tab = open_tab("/")
  tab.right_click(css(".rung", text: "blow C5"))
  point(tab, 4.0)
  tab.pointer_down()
  expect sounding(tab) == "draw 4"
}
