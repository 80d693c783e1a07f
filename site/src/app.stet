// The page's frame, and the keys that work anywhere on it.
import ./rules/controls { Control }
import ./state/player
import ./views/instrument { Instrument }

fn press_key(event: KeyEvent) {
  if event.ctrl or event.meta or event.alt { return }
  if Control.for_key(event.code) is some(control) {
    event.prevent_default()
    player.hold(control, :key)
  }
}

fn release_key(event: KeyEvent) {
  if Control.for_key(event.code) is some(control) { player.release(control, :key) }
}

view Page() {
  <main class="dark" on.keydown={press_key(event)} on.keyup={release_key(event)}>
    <header class="masthead"><h1>"Night Train Harmonica"</h1></header>
    <div class="stage"><Instrument/></div>
  </main>
}
