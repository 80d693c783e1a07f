// Steps and questions that the page's tests share.
import json
import test_tabs { BoundingBox, BrowserTab, becomes_true, css, open_blank_tab, open_tab, wait }
import ./rules/harp { Harp }
import ./sound/mixer { Cue }
import ./sound/speakers { Speakers }

// Stands in for the speakers, and remembers what they were last asked to play.
pub data Listener { cue: Cue? = none, is_deaf: Bool = false }

pub Listener is Speakers {
  fn allow(self) -> Speakers.allow { :ok }

  fn play(edit self, cue: Cue) -> Speakers.play {
    @cue = cue
    if @is_deaf { :unavailable } else { :playing }
  }
}

// Heights on the playing surface, in pixels.
pub const four_wide = 12.0
pub const three_wide = 36.0
pub const two_wide = 60.0
pub const on_the_holes = 100.0

pub fn open_window(width: Int, height: Int, has_touch: Bool = false) -> BrowserTab {
  tab = open_blank_tab()
  if has_touch { tab.add_touch_screen() }
  tab.resize(width, height)
  tab.visit("/")
  tab
}

// Whether the whole of a box is in a window of this size.
pub fn is_in_sight(box: BoundingBox, width: Int, height: Int) -> Bool {
  0.0 <= box.x <= F64(width) - box.width and 0.0 <= box.y <= F64(height) - box.height
}

// Scrolls the page down by that many pixels, or as far as it goes.
pub fn scroll(tab: BrowserTab, pixels: F64) {
  tab.scroll_by(css("html"), 0.0, pixels)
  wait(500ms)
}

pub fn open_bench() -> BrowserTab {
  tab = open_tab("/")
  tab.click("Retune")
  tab
}

// There are 81 ways to tune a hole's two reeds, and these tunings give every hole each of them.
pub fn every_pair_of_reeds() -> List<Harp> {
  List.filled_by(81, n => {
    var tuned = Harp {}
    for i in 0..10 {
      pair = (n + 31 * i) % 81
      (tuned.blow[i], tuned.draw[i]) = (pair / 9 - 4, pair % 9 - 4)
    }

    tuned
  })
}

// The page hears this as it would a change in another tab.
pub fn set_tuning(tab: BrowserTab, tuned: Harp) { tab.store(:local, "harp", json.encode(tuned)) }

pub fn surface() -> Text { css(".surface") }

// The distance along the surface of a hole's middle. Hole 3.5 is halfway between 3 and 4.
pub fn along(tab: BrowserTab, hole: F64) -> F64 {
  tab.bounding_box(surface()).width * (hole - 0.5) / 10.0
}

pub fn point(tab: BrowserTab, hole: F64, y: F64 = on_the_holes) {
  tab.point_at(surface(), along(tab, hole), y)
}

// The holes that are lit, as in "draw 2 3".
pub fn sounding(tab: BrowserTab) -> Text {
  var words = List<Text>()
  for breath in ["blow", "draw"] {
    holes = tab.texts(css(".hole[data-breath={breath}]"))
    if not holes.is_empty() { words.push("{breath} {holes.join(" ")}") }
  }

  words.join(" and ")
}

// The height of a rung's middle in the factory's chart, where the top rung is 0.
pub fn rung(index: F64) -> F64 { 169.0 + 34.0 * index }

pub fn ladder(tab: BrowserTab, hole: Int) -> List<Text> {
  tab.texts(css("ol[aria-label='Hole {hole}'] li"))
}

pub fn lit_rungs(tab: BrowserTab) -> List<Text> { tab.texts(css(".rung.sounding")) }

// A hole's line in the table of reeds, as in "G4, B4, B♭ A A♭".
pub fn row(tab: BrowserTab, hole: Int) -> Text {
  tab.texts(css(".reeds tbody tr:nth-child({hole}) :is(b, .bends)")).join(", ")
}

pub fn open_songbook() -> BrowserTab {
  tab = open_tab("/")
  show_songbook(tab)
  tab
}

pub fn reopen_songbook(tab: BrowserTab) {
  tab.reload()
  show_songbook(tab)
}

pub fn show_songbook(tab: BrowserTab) {
  tab.click("Songbook")
  expect becomes_true(5s, () => tab.is_visible("New riff"))
}

// The words are pasted, since typing long ones takes too long.
pub fn save_riff(tab: BrowserTab, name: Str, text: Str) {
  tab.click("New riff")
  tab.paste("Name", name)
  tab.paste("Tab", text)
  tab.click("Save")
}

pub fn riff_names(tab: BrowserTab) -> List<Text> { tab.texts(css(".songs li")) }

pub fn readout(tab: BrowserTab) -> Text {
  [words] = tab.texts(css(".now")) else panic("the page should have one readout")
  words
}

pub fn prompt(tab: BrowserTab) -> Text { tab.texts(css(".prompt [role=status]")).join("") }

pub fn played(tab: BrowserTab) -> Text { tab.texts(css(".riff .played b")).join(" ") }

// Unless it's given a time, this holds the key just long enough for a note to count.
pub fn hold(tab: BrowserTab, key: Str, time: Duration = 100ms) {
  tab.key_down(key)
  wait(time)
  tab.key_up(key)
}

pub fn press_the_ringed_note(tab: BrowserTab) {
  tab.hover(css(".rung.wanted"))
  tab.pointer_down()
  wait(100ms)
  tab.pointer_up()
}

pub fn steps(tab: BrowserTab) -> Text { tab.texts(css(".riff b")).join(" ") }

// Chooses a named tuning, and comes back to the songbook.
pub fn retune_to(tab: BrowserTab, title: Str) {
  tab.click("Retune")
  tab.type("Tuning", title)
  tab.click("Songbook")
}

// The tab that Edit shows for a riff.
pub fn written(tab: BrowserTab, name: Str) -> Text {
  tab.click(name)
  tab.click("Edit")
  text = tab.value("Tab")
  tab.click("Cancel")
  text
}
