import json
import sim { always }
import test_tabs { BrowserTab, css, wait }
import ../helpers {
  Listener, hold, open_songbook, played, point, press_the_ringed_note, prompt, readout,
  reopen_songbook, retune_to, riff_names, save_riff, scroll, sounding, steps,
}
import ../plain
import ../rules/lessons { Lesson }
import ../sound/speakers { Speakers }

with test_tabs, Speakers = Listener {}

// What the speakers are playing, as in "B♭4 draw 3".
fn heard(tab: BrowserTab) -> Text {
  cue = Speakers.cue else return "nothing"
  breath = cue.playing.breath else return "rest"
  if cue.playing.lips.width() > 1 { return sounding(tab) }
  pitch = plain.pitch(cue.harp, cue.playing.lips.first, breath, cue.playing.pull)
  expect pitch % 100 == 0
  "{plain.name(pitch / 100)} {sounding(tab)}"
}

// Presses Show me, and listens in the middle of each third of a beat.
fn listen(tab: BrowserTab, ticks: Int) -> List<Text> {
  tab.click("Show me")
  var sounds = List<Text>()
  for _ in 0..ticks {
    wait(104ms)
    sounds.push(heard(tab))
    wait(104ms)
  }

  sounds
}

fn lasting(sounds: [(Str, Int)]) -> List<Text> {
  sounds.flat_map(((sound, ticks)) => List.filled(ticks, "{sound}"))
}

test "Show me plays a riff as it was written, in its rhythm" {
  tab = open_songbook()
  save_riff(tab, "Porch", `-2 -3' 4:2 -4’:1 -4 . 3 10" -123 8910`)
  reopen_songbook(tab)
  tab.click("Porch")
  expect steps(tab) == "−2 −3′ 4 −4′ −4 . 3 10′′ −123 8910"
  expect listen(tab, 27) == lasting([
    ("G4 draw 2", 3), ("B♭4 draw 3", 3), ("C5 blow 4", 2), ("D♭5 draw 4", 1), ("D5 draw 4", 3),
    ("rest", 3), ("G4 blow 3", 3), ("B♭6 blow 10", 3), ("draw 1 2 3", 3), ("blow 8 9 10", 3),
  ])
  wait(50ms)
  expect heard(tab) == "rest" and tab.is_visible("Show me") and played(tab) == ""
}

test "Show me holds a note for five of the bass's bars, and uses none of the player's air" {
  tab = open_songbook()
  save_riff(tab, "Porch", "-4:60 4")
  tab.click("Show me")
  for (sound, time) in [("D5 draw 4", 12_500ms), ("C5 blow 4", 625ms)] {
    wait(1ms)
    expect heard(tab) == sound
    always(
      () => readout(tab) == sound and tab.attribute(css("meter"), "value") == "8000",
      () => wait(time - 2ms),
    )
    wait(1ms)
  }

  wait(1ms)
  expect heard(tab) == "rest"
}

test "a note that's out of reach is counted each time that it comes" {
  tab = open_songbook()
  save_riff(tab, "Porch", "Bb5 4 Bb5")
  expect tab.texts(css(".unreached")) == ["2 notes are out of reach."]
}

test "a riff keeps its notes in each tuning, and its chords keep their holes" {
  tab = open_songbook()
  save_riff(tab, "Porch", "-5 -2 3 -3 -45")
  for (tuning, read) in [("Country", "−5′ −2 3 −3 −45"), ("Paddy Richter", "−5 −2 −2 −3 −45")] {
    retune_to(tab, tuning)
    expect steps(tab) == read and tab.count(css(".unreached")) == 0
  }

  retune_to(tab, "Natural minor")
  expect steps(tab) == "−5 −2 3 ? −45"
  expect tab.texts(css(".unreached")) == ["1 note is out of reach."]
  expect listen(tab, 15)
    == lasting([("F5 draw 5", 3), ("G4 draw 2", 3), ("G4 blow 3", 3), ("rest", 3), ("draw 4 5", 3)])
  retune_to(tab, "Richter")
  expect steps(tab) == "−5 −2 3 −3 −45"
}

test "a riff is taught like a lesson, keeps its place through a retuning, and moves no clock" {
  set_time_limit(120s)
  tab = open_songbook()
  save_riff(tab, "Porch", "G5 G5 . Bb5:6 C#5")
  point(tab, 6.0)
  tab.key_down("f")
  wait(1s)
  expect played(tab) == "6" and prompt(tab) == "Next: blow 6"
  tab.key_up("f")
  hold(tab, "f")
  expect played(tab) == "6 6 ." and prompt(tab) == "Next: retune to reach B♭5"
  tab.click("Retune a reed")
  for _ in 0..2 { tab.click("Raise draw 6") }
  tab.click("Songbook")
  expect prompt(tab) == "Next: draw 6, bent 1 semitone"
  for _ in 0..2 { press_the_ringed_note(tab) }
  expect prompt(tab) == "You have it!" and not tab.is_visible("Next lesson")
  tab.click("Learn")
  expect tab.texts(css(".clock strong")) == ["10 pm."] and played(tab) == ""
}

test "rests at either end are skipped, and the ring is where the note was written" {
  tab = open_songbook()
  expect prompt(tab) == ""
  save_riff(tab, "Porch", ". . 3 .")
  expect prompt(tab) == "Next: blow 3" and tab.texts(css(".rung.wanted")) == ["blow G4"]
  expect played(tab) == "" and not tab.is_visible("From the top")

  // As in a lesson, any hole that has the note will do.
  point(tab, 2.0)
  hold(tab, "d")
  expect prompt(tab) == "You have it!"
  tab.click("From the top")
  expect prompt(tab) == "Next: blow 3"
}

test "turning the breath round counts as a fresh one, though the note is the same" {
  tab = open_songbook()
  tab.store(:local, "harp", `{"blow":[0,0,0,2,0,0,0,0,0,0]}`)
  save_riff(tab, "Unison", "-4 4 4")
  for (key, so_far) in [("d", "−4"), ("f", "−4 4")] {
    tab.key_down(key)
    wait(1s)
    expect played(tab) == so_far
  }
}

test "a lesson and a riff each keep their place, and another night leaves riffs alone" {
  tab = open_songbook()
  save_riff(tab, "Porch", "4 -4 5")
  hold(tab, "f")
  hold(tab, "d")
  tab.click("Learn")
  hold(tab, "f")
  tab.click("Songbook")
  expect played(tab) == "4 −4"
  tab.click("Learn")
  expect played(tab) == "4"
  tab.store(:local, "learned", json.encode(Lesson.all))
  tab.click("Ride another night")
  tab.click("Songbook")
  expect played(tab) == "4 −4" and riff_names(tab) == ["Porch"]
  save_riff(tab, "Attic", "4 -4 5")
  expect played(tab) == ""
}

fn is_in_its_list(tab: BrowserTab, target: Str) -> Bool {
  (list, step) = (tab.bounding_box(css(".riff")), tab.bounding_box(target))
  list.y <= step.y and step.y + step.height <= list.y + list.height
}

test "each of 200 steps is in view within its list when it's due, and the page doesn't scroll" {
  set_time_limit(240s)
  tab = open_songbook()
  tab.resize(390, 844)
  save_riff(tab, "Long", "4 -4 ".repeat(100))
  scroll(tab, -2000.0)
  (due, chart) = (css(".riff [aria-current]"), tab.bounding_box(css(".chart")))
  for i in 0..199 {
    hold(tab, if i % 2 == 0 { "f" } else { "d" })
    expect is_in_its_list(tab, due)
  }

  expect tab.count(css(".riff li:nth-child(200)[aria-current]")) == 1
  expect tab.bounding_box(css(".chart")) == chart and tab.bounding_box(css(".riff")).height < 300.0

  // It's found again after another panel, a narrower window, and Show me, which is followed.
  tab.click("Retune")
  tab.click("Songbook")
  expect is_in_its_list(tab, due)
  tab.resize(320, 568)
  wait(100ms)
  expect is_in_its_list(tab, due)
  tab.click("Show me")
  expect is_in_its_list(tab, css(".riff li:first-child"))
  tab.click("Stop")
  expect is_in_its_list(tab, due)
}

test "a long name fits the width of a phone" {
  tab = open_songbook()
  tab.resize(320, 568)
  save_riff(tab, "W".repeat(60), "4")
  for part in ["html", "[role=tablist]", ".songs"] {
    expect not tab.overflows_horizontally(css(part))
  }
}

test "with vibrato held throughout, a long note counts once, and a fresh breath counts again" {
  tab = open_songbook()
  save_riff(tab, "Porch", "-4 -4 -3'")
  for key in ["v", "d"] { tab.key_down(key) }
  wait(2s)
  tab.key_up("d")
  expect played(tab) == "−4"
  hold(tab, "d")
  expect played(tab) == "−4 −4"
  press_the_ringed_note(tab)
  expect prompt(tab) == "You have it!" and Speakers.cue?.playing.has_vibrato == true
}
