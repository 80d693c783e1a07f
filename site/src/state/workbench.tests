import random
import test_tabs { BrowserTab, css, open_blank_tab, wait }
import ../helpers { Listener, open_bench, row }
import ../plain
import ../sound/speakers { Speakers }

with test_tabs, Speakers = Listener {}

fn lists_own(tab: BrowserTab) -> Bool { tab.count(css("option[value='']")) == 1 }

fn toast_count(tab: BrowserTab) -> Int { tab.count(css(".toast")) }

test "your own tuning stays in the list, and has an Undo when a new one replaces it" {
  tab = open_bench()
  expect not lists_own(tab)
  for _ in 0..2 { tab.click("Raise draw 6") }
  tab.type("Tuning", "Country")
  expect toast_count(tab) == 0
  tab.reload()
  tab.click("Retune")
  expect tab.value("Tuning") == "country" and row(tab, 6) == "G5, A5, A♭"
  tab.type("Tuning", "Your own")
  expect row(tab, 5) == "E5, F5, none" and row(tab, 6) == "G5, B5, B♭ A A♭"

  // Reaching a named tuning by hand leaves it alone.
  tab.type("Tuning", "Richter")
  tab.click("Raise draw 5")
  expect tab.value("Tuning") == "country" and toast_count(tab) == 0
  tab.type("Tuning", "Your own")
  expect row(tab, 6) == "G5, B5, B♭ A A♭"

  tab.type("Tuning", "Country")
  tab.click("Raise blow 1")
  expect tab.value("Tuning") == "" and toast_count(tab) == 1
  expect [1, 5, 6].map(hole => row(tab, hole)) == ["D♭4, D4, none", "E5, F♯5, F", "G5, A5, A♭"]
  tab.click("Undo")
  expect [1, 5, 6].map(hole => row(tab, hole)) == ["C4, D4, D♭", "E5, F5, none", "G5, B5, B♭ A A♭"]
}

test "an Undo lasts ten seconds, and what it replaces can be had back too" {
  tab = open_bench()
  tab.click("Lower blow 1")
  tab.type("Tuning", "Country")
  for _ in 0..2 { tab.click("Raise draw 9") }
  tab.type("Tuning", "Richter")
  wait(9900ms)
  tab.click("Undo")
  expect row(tab, 1) == "B3, D4, D♭ C" and row(tab, 9) == "G6, F6, F♯"
  wait(1s)
  tab.click("Undo")
  expect row(tab, 1) == "C4, D4, D♭" and row(tab, 9) == "G6, G6, none"
  tab.hover(css("h1"))
  expect toast_count(tab) == 1
  wait(10100ms)
  expect toast_count(tab) == 0
}

test "a browser that holds a tuning from before opens with it, as your own" {
  tab = open_blank_tab()
  tab.store(:local, "harp", `{"blow":[-1,0,0,0,0,0,0,0,0,0],"draw":[0,0,0,0,0,0,0,0,0,0]}`)
  tab.visit("/")
  tab.click("Retune")
  expect lists_own(tab) and tab.value("Tuning") == "" and row(tab, 1) == "B3, D4, D♭ C"
  tab.type("Tuning", "Richter")
  tab.type("Tuning", "Your own")
  expect row(tab, 1) == "B3, D4, D♭ C"
}

test "a tuning that this tab hadn't heard of is kept, or can be had back" {
  tab = open_bench()
  if each(true, false) {
    tab.store(:local, "harp", `{"blow":[-1,0,0,0,0,0,0,0,0,0]}`, is_heard: false)
    tab.type("Tuning", "Country")
    tab.type("Tuning", "Your own")
  } else {
    tab.store(:local, "harp", `{"set_aside":{"blow":[-1,0,0,0,0,0,0,0,0,0]}}`, is_heard: false)
    tab.click("Raise draw 1")
    tab.click("Undo")
  }

  expect row(tab, 1) == "B3, D4, D♭ C"
}

fn shows(tab: BrowserTab, tuned: Harp) -> Bool {
  holes =
    List.filled_by(10, i => (plain.reed(tuned, i + 1, :blow), plain.reed(tuned, i + 1, :draw)))
  tab.texts(css(".stepper b")) == holes.flat_map(hole => [plain.name(hole.0), plain.name(hole.1)])
}

test "whatever two tabs do, your own tuning is in the list, or there's an Undo that brings it back" {
  set_time_limit(120s)
  var rng = random.new(each(0..6)), in_use = Harp {}, own: Harp? = none
  tabs = [open_bench(), open_bench()]
  named = Tuning.all.map(it => it.harp())

  // The tunings that each tab should be offering back. Like the toasts, the newest is first.
  var offered = [List<Harp>(), List<Harp>()]
  for _ in 0..30 {
    which = rng.below(2)
    tab = tabs[which]
    var is_edit = false
    match rng.below(6) {
      0 | 1 | 2 => {
        // Draw 5 leads to Country and back.
        (hole, step) = ([1, 5][rng.below(2)], [1, -1][rng.below(2)])
        if (in_use.draw[hole - 1] + step).abs() > 4 { continue }
        is_edit = own == in_use
        in_use.draw[hole - 1] += step
        tab.click("{if step > 0 { "Raise" } else { "Lower" }} draw {hole}")
      }
      3 if not offered[which].is_empty() => {
        i = rng.below(offered[which].size)
        in_use = offered[which].remove(i)
        tab.click(css(".toast:nth-child({i + 1}) button", text: "Undo"))
      }
      4 => {
        in_use = own else continue
        tab.type("Tuning", "Your own")
      }
      else => {
        chosen = Tuning.all[rng.below(3)]
        in_use = chosen.harp()
        tab.type("Tuning", chosen.title)
      }
    }

    if not named.has(in_use) {
      if own is some(mine) and mine != in_use and not is_edit { offered[which].insert(0, mine) }
      own = in_use
    }

    for i, each_tab in tabs {
      expect shows(each_tab, in_use) and toast_count(each_tab) == offered[i].size
      expect lists_own(each_tab) == (own is not none)
      expect (each_tab.value("Tuning") == "") == (own == in_use)
    }
  }
}
