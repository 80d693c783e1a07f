import random
import test_tabs { css, open_tab, role, wait }
import ../helpers {
  Listener, every_pair_of_reeds, lit_rungs, open_bench, open_window, point, readout, rung,
  set_tuning, sounding,
}
import ../plain
import ../rules/harp { Harp, Reed }
import ../rules/hole { Breath }
import ../rules/mouth { Mouth }
import ../rules/playing { Playing }
import ../rules/pose { Arrow }
import ../sound/mixer { Cue }

with test_tabs, Speakers = Listener {}

test "the speakers are left alone until the first key, and then play what the player does" {
  tab = open_tab("/")
  point(tab, 3.0, y: rung(2.0))
  expect Speakers.cue is none
  tab.key_down("d")
  tab.key_down("a")
  expect Speakers.cue?.playing
    == Playing { lips: Mouth { first: 3, last: 3 }, breath: :draw, pull: 200, is_cupped: true }
  tab.key_up("d")
  expect Speakers.cue?.playing.breath is none
  expect tab.count(role(:alert)) == 0
}

test "of the keys, only the five start the sound, and not as part of a browser's shortcut" {
  tab = open_tab("/")
  for key in ["right", "x", "ctrl+d", "alt+d"] { tab.press(key) }
  expect Speakers.cue is none
  tab.press(each("a", "s", "d", "f", "v"))
  expect Speakers.cue?.has_rails == true
}

test "on a touch screen, any key does in place of a tap" {
  tab = open_window(1280, 800, has_touch: true)
  expect Speakers.cue is none and readout(tab) == "Tap once for sound"
  for key in each("right x", "right", "x").words() { tab.press(key) }
  expect Speakers.cue?.has_rails == true and readout(tab) == "Press a note, or hold Draw or Blow."
}

test "Show me is heard when it's the first thing that's pressed, by the keyboard" {
  tab = open_tab("/")
  tab.press_in("Show me", "enter")
  expect sounding(tab) == "blow 4"
  expect Speakers.cue?.playing == Playing { lips: Mouth { first: 4, last: 4 }, breath: :blow }
}

test "a page's first button sounds the same whether it's clicked or pressed by the keyboard" {
  set_time_limit(120s)
  key = each("enter", "space")
  tab = open_tab("/")
  steppers: List<Text> = ["Lower blow 1", "Raise draw 10"]

  // The pads have keys of their own, and a tab makes no sound.
  for button in tab.texts(css("button:not(.pad):not([role=tab])")) + steppers {
    var heard = List<Cue?>()
    for is_clicked in [true, false] {
      tab.store(:local, "harp", none)
      tab.reload()
      Speakers.cue = none
      if steppers.has(button) { tab.press_in("Learn", "right") }
      if is_clicked { tab.click(button) } else { tab.press_in(button, key) }
      heard.push(Speakers.cue)
    }

    expect heard[0] is not none and heard[1] == heard[0]
  }
}

test "the rails are heard until they're switched off, and the bass follows the key of the blues" {
  tab = open_tab("/")
  tab.press("d")
  expect Speakers.cue?.has_rails == true and Speakers.cue?.bass_key is none
  tab.click("Rails")
  tab.click("Bass")
  expect Speakers.cue?.has_rails == false and Speakers.cue?.bass_key == 7
  tab.click("Retune")
  tab.type("Blues key", "D")
  expect Speakers.cue?.bass_key == 2
}

test "Mute silences the page, and so does hiding its tab" {
  tab = open_tab("/")
  tab.click("Mute")
  expect Speakers.cue?.is_muted == true
  tab.click("Mute")
  expect Speakers.cue?.is_muted == false
  tab.hide()
  expect Speakers.cue?.is_muted == true
}

test "a browser that has no sound says so" {
  Speakers.is_deaf = true
  tab = open_tab("/")
  tab.press("d")
  expect tab.has_text(role(:alert), "wouldn't start the sound")
}

type Key = a | s | d | f | v
type Move = toggle(Key) | arrow(Arrow) | raise(Reed)

// The same seed gives the same moves. They don't wait long enough to run the lungs out.
fn random_moves(seed: Int) -> List<Move> {
  var rng = random.new(seed)
  List.filled_by(60, i => {
    reed = Reed { hole: rng.below(10) + 1, breath: Breath.all[rng.below(2)] }
    if i % 6 == 5 {
      Move.raise(reed)
    } else if rng.below(3) == 0 {
      Move.toggle(Key.all[rng.below(5)])
    } else {
      Move.arrow(Arrow.all[rng.below(4)])
    }
  })
}

test "whatever the player does, the speakers are asked for just what the screen shows" {
  set_time_limit(120s)
  seed = each(0..8)
  var tuned = copy every_pair_of_reeds()[10 * seed], down = List<Key>()
  tab = open_bench()
  set_tuning(tab, tuned)
  for move in [Move.toggle(:d)] + random_moves(seed) {
    match move {
      :toggle(key) if down.has(key) => {
        tab.key_up(key.name)
        down.retain(other => other != key)
      }
      :toggle(key) => {
        tab.key_down(key.name)
        down.push(key)
      }
      :arrow(arrow) => tab.press_in("Rails", arrow.name)
      :raise(reed) => {
        edit shifts = if reed.breath == :blow { tuned.blow } else { tuned.draw }
        if shifts[reed.hole - 1] == 4 { continue }
        shifts[reed.hole - 1] += 1
        tab.click("Raise {reed.breath.name} {reed.hole}")
        wait(500ms)  // The reed is tried out.
      }
    }

    sent = Speakers.cue else panic("nothing was asked for")
    breath = down.last_where(key => key is :d | :f).map(key => {
      if key == :d { Breath.draw } else { Breath.blow }
    })

    expect sent.harp == tuned
    expect sent.playing.breath == breath and sent.playing.is_cupped == down.has(:a)
    expect sent.playing.has_vibrato == down.has(:v)
    expect (sounding(tab), lit_rungs(tab)) == plain_screen(tuned, sent.playing)
  }
}

// The holes and the rungs that a plain harmonica would light.
fn plain_screen(tuned: Harp, playing: Playing) -> (Text, List<Text>) {
  breath = playing.breath else return ("", [])
  var holes: Text = breath.name, rungs = List<Text>()
  for number in playing.lips.first..=playing.lips.last {
    holes += " {number}"
    pitch = plain.pitch(tuned, number, breath, playing.pull)
    kind = if pitch == 100 * plain.reed(tuned, number, breath) { breath.name } else { "bend" }
    if pitch % 100 == 0 { rungs.push("{kind} {plain.name(pitch / 100)}") }
  }

  (holes, rungs)
}
