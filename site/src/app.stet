// The page's frame, and the keys that work anywhere on it.
import widgets/toasts
import widgets/tooltips
import ./rules/controls { Control }
import ./scene/compartment { Compartment }
import ./sound/speakers { Speakers, WebAudio }
import ./state/player
import ./state/speaker
import ./views/instrument { Instrument }
import ./views/masthead { Masthead }
import ./views/readout { Readout }
import ./views/side { Side }

with Speakers = WebAudio {}

fn press_key(event: KeyEvent) {
  if event.ctrl or event.meta or event.alt { return }
  speaker.wake()
  if Control.for_key(event.code) is some(control) {
    event.prevent_default()
    player.hold(control, :key)
  }
}

fn release_key(event: KeyEvent) {
  if Control.for_key(event.code) is some(control) { player.release(control, :key) }
}

view Page() {
  <main
    class="dark"
    on.keydown={press_key(event)}
    on.keyup={release_key(event)}
    on.pointerdown={speaker.wake()}
    // A finger doesn't count as permission for sound until it's lifted.
    on.pointerup={speaker.wake()}
  >
    <Masthead class="masthead"/>
    <div class="stage">
      <div class="view"><Compartment/></div>
      <Readout/>
      <Instrument/>
    </div>
    <Side/>
    <toasts.ToastList/>
    <tooltips.Tooltips/>
  </main>
}
