// The Songbook panel.
import icons { Icon }
import ../state/editor
import ../state/songbook
import ./riff_form { RiffForm }

pub view Songbook() {
  if editor.typed is some(typed) {
    <RiffForm typed={typed}/>
  } else if not songbook.is_loading {
    <div class="row">
      <button
        on.click={
          editor.start_new()
          Window.focus("riff-name")
        }
      >
        <Icon name={icons.plus}/>"New riff"
      </button>
    </div>
    <RiffList/>
  }
}

view RiffList() {
  if songbook.newest_first.is_empty() {
    <p>"No riffs yet. Type one in from a tab book."</p>
  } else {
    <ol class="songs" aria-label="Riffs">
      for entry in songbook.newest_first { <li>{entry.riff.name}</li> }
    </ol>
  }
}
