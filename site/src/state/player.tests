import random
import test_tabs { BrowserTab, css, open_tab }
import ../helpers {
  Listener, along, lit_rungs, open_bench, readout, rung, set_tuning, sounding, surface,
}
import ../plain
import ../rules/harp { Harp }
import ../sound/speakers { Speakers }

with test_tabs, Speakers = Listener {}

// The first is on hole 4's D5, and the second on hole 6's G5.
fn hold_two_fingers(tab: BrowserTab) {
  tab.finger_down(surface(), along(tab, 4.0), rung(0.0))
  tab.finger_down(surface(), along(tab, 6.0), rung(2.0), finger: 2)
}

test "lifting the second finger gives the mouth back to the first" {
  tab = open_tab("/")
  hold_two_fingers(tab)
  expect sounding(tab) == "blow 6"
  tab.finger_up(finger: 2)
  expect sounding(tab) == "draw 4" and readout(tab) == "D5 draw 4"
  tab.finger_up()
  expect sounding(tab) == "" and Speakers.cue?.playing.breath is none
}

test "a second finger on the Vibrato pad leaves the note to the first" {
  set_time_limit(120s)
  (width, height) = each((320, 640), (390, 844))
  tab = open_tab("/")
  tab.resize(width, height)
  tab.finger_down(surface(), along(tab, 4.0), rung(0.0))
  tab.finger_down("Vibrato", 20.0, 20.0, finger: 2)
  expect readout(tab) == "D5 draw 4, vibrato" and Speakers.cue?.playing.has_vibrato == true
  tab.finger_up(finger: 2)
  expect readout(tab) == "D5 draw 4" and Speakers.cue?.playing.has_vibrato == false
}

test "a finger takes over at the place that it has slid to" {
  tab = open_tab("/")
  hold_two_fingers(tab)
  tab.finger_move(surface(), along(tab, 4.0), rung(1.0))
  expect readout(tab) == "G5 blow 6"
  tab.finger_up(finger: 2)
  expect readout(tab) == "D♭5 draw 4, bent 1 semitone"
}

test "whatever lets go of the keys lets go of every finger" {
  set_time_limit(120s)
  tab = open_bench()
  hold_two_fingers(tab)
  match each("leaving", "command", "list", "menu") {
    "leaving" => {
      tab.hide()
      tab.show()
    }
    "command" => tab.press("meta")
    "list" => tab.press_in("Tuning", "shift")
    else => tab.right_click(css("h1"))
  }

  expect sounding(tab) == ""
  tab.finger_up(finger: 2)
  tab.finger_move(surface(), along(tab, 5.0), rung(0.0))
  expect sounding(tab) == ""
}

test "a finger's lifting is heard off the surface, and after its rung has been retuned away" {
  tab = open_tab("/")
  hold_two_fingers(tab)
  tab.finger_move(surface(), along(tab, 4.0), -100.0)
  set_tuning(tab, Harp { blow: [0, 0, 0, 0, 0, 2, 0, 0, 0, 0] })
  tab.finger_move(surface(), along(tab, 6.0), -100.0, finger: 2)
  first = each(1, 2)
  tab.finger_up(finger: first)
  expect sounding(tab) != ""
  tab.finger_up(finger: 3 - first)
  expect sounding(tab) == ""
}

data Touch { finger: Int, hole: Int, index: Int, breath: Breath }

test "however four fingers come, slide and go, just the latest one's note sounds" {
  set_time_limit(240s)
  var rng = random.new(each(0..3)), down = List<Touch>()
  tab = open_tab("/")
  for _ in 0..40 {
    (number, hole) = (rng.below(4) + 1, rng.below(10) + 1)
    (blow, draw) = (plain.reed(Harp {}, hole, :blow), plain.reed(Harp {}, hole, :draw))
    index = rng.below((blow - draw).abs() + 1)
    x = along(tab, F64(hole))
    match down.find_where(touch => touch.finger == number) {
      none => {
        // It lands anywhere on the rung, and the bottom rung is the lower reed's.
        tab.finger_down(surface(), x, rung(F64(index)) + F64(rng.below(31) - 15), finger: number)
        is_lower = index == (blow - draw).abs()
        breath = if is_lower == (blow < draw) { Breath.blow } else { Breath.draw }
        down.push(Touch { finger: number, hole, index, breath })
      }
      some(i) if rng.below(2) == 0 => {
        tab.finger_move(surface(), x, rung(F64(index)), finger: number)
        (down[i].hole, down[i].index) = (hole, index)
      }
      some(i) => {
        tab.finger_up(finger: number)
        _ = down.remove(i)
      }
    }

    sent = Speakers.cue?.playing else panic("nothing was asked for")
    expect sent.breath == down.last()?.breath
    expect sounding(tab) == (down.last().map(it => "{it.breath.name} {it.hole}") else "")
    if down.last() is some(latest) { expect sent.pull == 100 * latest.index }
  }

  tab.cancel_touch()
  expect sounding(tab) == ""
}
