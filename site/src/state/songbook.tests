import random
import test_tabs { BrowserTab, becomes_true, css, wait }
import ../helpers {
  Listener, hold, open_songbook, played, prompt, reopen_songbook, retune_to, riff_names, row,
  save_riff, steps, written,
}
import ../sound/speakers { Speakers }

with test_tabs, Speakers = Listener {}

fn comes_to_list(tab: BrowserTab, names: List<Text>) -> Bool {
  becomes_true(5s, () => riff_names(tab) == names)
}

test "two tabs share one songbook, and Undo puts a riff back in its place" {
  (first, second) = (open_songbook(), open_songbook())
  save_riff(first, "One", "4 -4:2")
  save_riff(second, "Two", "-123 . 6")
  first.click("Delete")
  expect comes_to_list(first, ["Two"]) and comes_to_list(second, ["Two"]) and prompt(first) == ""
  first.click("Undo")
  expect comes_to_list(second, ["Two", "One"])
  for tab in [first, second] {
    reopen_songbook(tab)
    expect riff_names(tab) == ["Two", "One"]
    expect written(tab, "One") == "4 −4:2" and written(tab, "Two") == "−123 . 6"
  }
}

test "Delete can be undone for ten seconds, and takes just one of two riffs that share a name" {
  tab = open_songbook()
  save_riff(tab, "Porch", "4")
  save_riff(tab, "Porch", "5")
  tab.click("Delete")
  expect tab.is_focused("New riff")
  wait(9900ms)
  tab.click("Undo")
  expect riff_names(tab) == ["Porch", "Porch"] and steps(tab) == "5"
  tab.click("Delete")
  wait(10100ms)
  expect not tab.is_visible("Undo")
  reopen_songbook(tab)
  expect written(tab, "Porch") == "4"
}

test "a riff keeps its place while another tab saves others, and starts over if it's edited there" {
  (first, second) = (open_songbook(), open_songbook())
  save_riff(first, "One", "4 -4 5")
  hold(first, "f")
  save_riff(second, "Two", "6")
  expect comes_to_list(first, ["Two", "One"]) and played(first) == "4"
  second.click("One")
  second.click("Edit")
  second.type("Tab", "7")
  second.click("Save")
  expect becomes_true(5s, () => prompt(first) == "Next: blow 7")
}

test "an edit outlasts a delete in another tab, and that tab's Undo doesn't write over it" {
  (first, second) = (open_songbook(), open_songbook())
  save_riff(first, "One", "4")
  expect comes_to_list(second, ["One"])
  second.click("One")
  second.click("Edit")
  second.type("Tab", "5")
  first.click("Delete")
  second.click("Save")
  expect comes_to_list(first, ["One"])
  first.click("Undo")
  reopen_songbook(first)
  expect written(first, "One") == "5"
}

test "saving untouched tab doesn't take back another tab's edit" {
  (first, second) = (open_songbook(), open_songbook())
  save_riff(first, "One", "4")
  first.click("Edit")
  expect comes_to_list(second, ["One"])
  second.click("One")
  second.click("Edit")
  second.type("Tab", "5")
  second.click("Save")
  wait(1s)
  first.click("Save")
  expect steps(first) == "5"
}

test "a stored riff that can't be read costs no other, and isn't written over" {
  tab = open_songbook()
  damaged = `{"name":"Empty","steps":[],"made":0}`
  tab.store_file("riffs/damaged", damaged.bytes)
  save_riff(tab, "One", "4")
  wait(1s)
  reopen_songbook(tab)
  expect riff_names(tab) == ["One"] and tab.stored_file("riffs/damaged")?.text() == damaged
}

// An earlier build wrote these for the tab "3 G4 -3':2 . -123 Bb5", in the blues in D. Blow 1 was
// lowered once, and then Paddy Richter was chosen.
const earlier_riff = `{"name":"Porch","steps":[`
  + `{"target":{"written":{"hole":3,"breath":"blow","bend":0,"note":67}},"ticks":3},`
  + `{"target":{"note":67},"ticks":3},`
  + `{"target":{"written":{"hole":3,"breath":"draw","bend":1,"note":70}},"ticks":2},`
  + `{"ticks":3},`
  + `{"target":{"chord":[{"first":1,"last":3},"draw",null]},"ticks":3},`
  + `{"target":{"note":82},"ticks":3}],"made":1799463228856}`

const earlier_bench = `{"blow":[0,0,2,0,0,0,0,0,0,0],"draw":[0,0,0,0,0,0,0,0,0,0],`
  + `"set_aside":{"blow":[-1,0,0,0,0,0,0,0,0,0],"draw":[0,0,0,0,0,0,0,0,0,0]}}`

test "a riff, both tunings and a key that an earlier build saved still open" {
  tab = open_songbook()
  tab.store_file("riffs/325519e9-51f3-406a-b3ad-ad4ab3e3c56e", earlier_riff.bytes)
  tab.store(:local, "harp", earlier_bench)
  tab.store(:local, "root", "2")
  reopen_songbook(tab)
  expect tab.is_visible("Blues notes in D") and written(tab, "Porch") == "−2 −2 −3′:2 . −123 B♭5"
  retune_to(tab, "Your own")
  expect written(tab, "Porch") == "3 −2 −3′:2 . −123 B♭5"
  tab.click("Retune")
  expect tab.texts(css(".retuned")) == ["B3"] and row(tab, 1) == "B3, D4, D♭ C"
}

data Kept { name: Text, tab: Text, is_deleted: Bool = false }

test "whatever two tabs save, edit, delete and undo, every other riff stays as it was" {
  set_time_limit(240s)
  var rng = random.new(each(0..3)), model = List<Kept>()
  tabs = [open_songbook(), open_songbook()]
  for turn in 0..12 {
    tab = tabs[rng.below(2)]
    text = "{rng.below(10) + 1} .:{turn + 4}"
    i = rng.below(model.size + 1)
    if i == model.size or model[i].is_deleted {
      // Both tabs have their text typed, so that the two saves come one straight after the other.
      for n, each_tab in tabs {
        each_tab.click("New riff")
        each_tab.type("Name", "{turn}{n}")
        each_tab.paste("Tab", text)
        model.insert(0, Kept { name: "{turn}{n}", tab: text })
      }

      for each_tab in tabs {
        each_tab.click("Save")
        wait(1ms)
      }
    } else if rng.below(3) == 0 {
      tab.click(model[i].name)
      tab.click("Edit")
      tab.type("Tab", text)
      tab.click("Save")
      model[i].tab = text
    } else {
      tab.click(model[i].name)
      tab.click("Delete")
      model[i].is_deleted = rng.below(2) == 0
      if not model[i].is_deleted { tab.click(css(".toast:first-child button", text: "Undo")) }
    }

    names = model.filter(it => not it.is_deleted).map(it => it.name)
    for each_tab in tabs { expect comes_to_list(each_tab, names) }
  }

  reopen_songbook(tabs[0])
  for kept in model {
    if not kept.is_deleted { expect written(tabs[0], kept.name) == kept.tab }
  }
}
