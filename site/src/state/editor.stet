// The riff that's being typed. It's kept here so that it outlasts a visit to another panel.
import ../rules/draft { Draft }
import ./songbook
import ./workbench

pub var typed: Draft? = none

// Why the last Save was refused.
pub var lacks_name = false
pub var tab_mistake: Text? = none

pub fn start_new() { @typed = Draft {} }

pub fn set_name(name: Str) {
  if edit @typed is some(it) { it.name = name }
}

pub fn set_tab(tab: Str) {
  if edit @typed is some(it) { it.tab = tab }
}

pub fn close() {
  @typed = none
  @lacks_name = false
  @tab_mistake = none
}

pub fn save() {
  ready = @typed else return
  @lacks_name = ready.title() is none
  @tab_mistake = none
  steps = ready.steps(workbench.tuned) catch mistake {
    @tab_mistake = mistake.words()
    return
  }

  songbook.add(ready.title() else return, steps)
  close()
}
