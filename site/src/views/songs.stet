// The Songbook panel.
import icons { Icon }
import page
import ../rules/riff { Riff }
import ../state/editor
import ../state/practice
import ../state/recorder
import ../state/show_me
import ../state/songbook
import ./card { Card }
import ./riff_form { RiffForm }

pub view Songbook() {
  if editor.typed is some(typed) {
    <RiffForm typed={typed}/>
  } else if not songbook.is_loading {
    <div class="row tools">
      <button id="new-riff" on.click={editor.start_new()}>
        <Icon name={icons.plus}/>"New riff"
      </button>
      // It isn't disabled outright, since it would lose the focus.
      <button aria-disabled={recorder.is_recording} on.click={recorder.start()}>
        <Icon name={icons.circle_dot}/>"Record"
      </button>
      if recorder.is_recording { <p>"Stop is by the harmonica."</p> }
    </div>
    if songbook.chosen is some(chosen) { <ChosenRiff chosen={chosen}/> }
    <RiffList/>
  }
}

view ChosenRiff(chosen: Riff) {
  live followed = show_me.step_shown else min(practice.steps_done, practice.steps.size - 1)

  task follow_step {
    restart on @followed, songbook.chosen_id, practice.steps

    loop {
      await next_draw()
      center_step(@followed)
      await Window.wait_for(["resize"])
    }
  }

  <Card title={chosen.name}>
    <div class="row">
      <button class="small" on.click={editor.start_editing()}>
        <Icon name={icons.pencil}/>"Edit"
      </button>
      <button
        class="small"
        on.click={
          songbook.delete_chosen()
          Window.focus("new-riff")
        }
      >
        <Icon name={icons.trash}/>"Delete"
      </button>
    </div>
    if practice.out_of_reach > 0 {
      <p class="unreached">
        "{practice.out_of_reach.with_noun("note is", "notes are")} out of reach."
      </p>
    }
  </Card>
}

// Only the list is scrolled, since scrolling the page would move the chart from under a finger.
fn center_step(index: Int) {
  list = page.rect("#steps") else return
  first = page.rect("#steps li") else return
  step = page.rect("#steps li:nth-child({index + 1})") else return
  top = step.y - first.y - (list.height - step.height) / 2.0
  Window.scroll("steps", 0, top.to_int() else return)
}

view RiffList() {
  if songbook.newest_first.is_empty() {
    <p>"No riffs yet. Type one in from a tab book, or record one of your own."</p>
  } else {
    <ol class="songs" aria-label="Riffs">
      for entry in songbook.newest_first {
        <li>
          <button
            class="plain"
            aria-current={if entry.id == songbook.chosen_id { "true" } else { none }}
            on.click={practice.begin_riff(entry.id)}
          >
            {entry.riff.name}
          </button>
        </li>
      }
    </ol>
  }
}
