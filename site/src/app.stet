// The page's frame.
import widgets/toasts
import widgets/tooltips
import ./scene/compartment { Compartment }
import ./sound/speakers { Speakers, WebAudio }
import ./state/keyboard
import ./state/player
import ./state/speaker
import ./views/instrument { Instrument }
import ./views/masthead { Masthead }
import ./views/readout { Readout }
import ./views/side { Side }

with Speakers = WebAudio {}

view Page() {
  <main
    class="dark"
    on.keydown={keyboard.press(event)}
    on.keyup={keyboard.release(event)}
    on.contextmenu={player.let_go()}
    on.pointerdown={speaker.wake()}
    // A finger doesn't count as permission for sound until it's lifted.
    on.pointerup={speaker.wake()}
  >
    <Masthead class="masthead"/>
    <div class="stage">
      <div class="view"><Compartment/></div>
      <Readout/>
      <Instrument/>
    </div>
    <Side/>
    <toasts.ToastList/>
    <tooltips.Tooltips/>
  </main>
}
