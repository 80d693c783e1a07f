// The riff that's being typed. It's kept here so that it outlasts a visit to another panel.
import ../rules/draft { Draft, Original }
import ../rules/riff { Riff }
import ./songbook
import ./workbench

pub var typed: Draft? = none

// Why the last Save was refused.
pub var lacks_name = false
pub var tab_mistake: Text? = none

fn open(draft: Draft) {
  @typed = draft
  Window.focus("riff-name")
}

pub fn start_new() { open(Draft {}) }

pub fn start_editing() {
  id = songbook.chosen_id else return
  open(Draft.of(Original { id, riff: songbook.chosen else return, harp: workbench.tuned }))
}

pub fn set_name(name: Str) {
  if edit @typed is some(it) { it.name = name }
}

pub fn set_tab(tab: Str) {
  if edit @typed is some(it) { it.tab = tab }
}

pub fn close() {
  @typed = none
  @lacks_name = false
  @tab_mistake = none
  Window.focus("new-riff")
}

pub fn save() {
  ready = @typed else return
  @lacks_name = ready.title() is none
  @tab_mistake = none
  stored = if ready.original is some(original) { songbook.find(original.id) } else { none }
  steps = ready.steps(workbench.tuned, stored) catch mistake {
    @tab_mistake = mistake.words()
    return
  }

  name = ready.title() else return
  match ready.original {
    some(original) => songbook.put(original.id, Riff { ..original.riff, name, steps })
    none => songbook.add(name, steps)
  }

  close()
}
