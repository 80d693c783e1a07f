import test_tabs { BrowserTab, css }
import ../helpers { Listener, every_pair_of_reeds, open_bench, set_tuning }
import ../plain
import ../rules/harp { Harp }
import ../sound/speakers { Speakers }

with test_tabs, Speakers = Listener {}

fn summary(tab: BrowserTab) -> List<Text> { tab.texts(css(".reach, .gain, .loss")) }

test "the blues in G is listed with the way to play each note" {
  tab = open_bench()
  expect summary(tab) == ["17 of 19 notes in reach"]
  expect tab.texts(css(".tile")).join(", ")
    == "C4 1, D♭4 −1′, D4 −1, F4 −2′′, G4 −2, B♭4 −3′, C5 4, D♭5 −4′, D5 −4, F5 −5, G5 6, "
      + "B♭5 none, C6 7, D♭6 none, D6 −8, F6 −9, G6 9, B♭6 10′′, C7 10"
  expect tab.texts(css("ol[aria-label='Hole 3'] .blue")) == ["bend B♭4", "blow G4"]
}

test "retuning shows the notes that it gains and those that it loses" {
  tab = open_bench()
  tab.click("Raise blow 7")
  expect summary(tab) == ["18 of 19 notes in reach", "Gained D♭6."]
  expect tab.texts(css(".tile.gained")) == ["D♭6 7"]
  tab.click("Raise blow 4")
  expect summary(tab) == ["17 of 19 notes in reach", "Gained D♭6.", "Lost C5."]
}

test "a note that's reached below the usual range joins the list" {
  tab = open_bench()
  tab.click("Lower blow 1")
  tab.click("Lower blow 1")
  expect summary(tab) == ["18 of 20 notes in reach", "Gained B♭3."]
}

test "another key has other blues notes, and is remembered" {
  tab = open_bench()
  tab.type("Blues key", "C")
  tab.reload()
  tab.click("Retune")
  expect tab.texts(css(".tile.missing b")) == ["E♭4", "E♭5", "F♯5", "B♭5"]
  expect summary(tab) == ["15 of 19 notes in reach"] and tab.is_visible("Blues notes in C")
  expect tab.texts(css("ol[aria-label='Hole 2'] .blue")) == ["draw G4", "bend F♯4", "bend F4"]
}

test "the D key plays, and doesn't choose the key of D, while that list has the focus" {
  tab = open_bench()
  tab.focus("Blues key")
  tab.key_down("d")
  expect tab.texts(css(".tile.sounding")) == ["D5 −4"] and tab.value("Blues key") == "7"
}

test "in many tunings and keys, the notes in reach, gained and lost are a plain harmonica's" {
  set_time_limit(120s)
  tab = open_bench()
  for i, tuned in every_pair_of_reeds() {
    root = i % 12
    set_tuning(tab, tuned)
    tab.store(:local, "root", "{root}")
    scale = plain.blues_notes(root)
    reached = scale.filter(note => plain.reaches(tuned, note))
    missing = scale.filter(note => 60 <= note <= 96 and not reached.has(note))
    gained = reached.filter(note => not plain.reaches(Harp {}, note)).map(note => plain.name(note))
    lost = missing.filter(note => plain.reaches(Harp {}, note)).map(note => plain.name(note))
    expect tab.texts(css(".tile:not(.missing) b")) == reached.map(note => plain.name(note))
    expect tab.texts(css(".tile.missing b")) == missing.map(note => plain.name(note))
    expect tab.texts(css(".tile.gained b")) == gained

    var words: List<Text> = ["{reached.size} of {reached.size + missing.size} notes in reach"]
    if not gained.is_empty() { words.push("Gained {gained.join(", ")}.") }
    if not lost.is_empty() { words.push("Lost {lost.join(", ")}.") }
    expect summary(tab) == words
  }
}
