// The page's frame.
import widgets/tooltips
import ./rules/pose
import ./scene/compartment { Compartment }
import ./sound/speakers { Speakers, WebAudio }
import ./state/keyboard
import ./state/panels
import ./state/player
import ./state/undo
import ./state/workbench
import ./views/instrument { Instrument }
import ./views/masthead { Masthead }
import ./views/readout { Readout }
import ./views/side { Side }
import ./views/sound_starter { SoundStarter }

with Speakers = WebAudio {}

view Page() {
  // While the table of reeds shows, room is kept for the tallest chart, so that it never moves.
  live spare_height = if panels.current == :retune { pose.room_to_grow(workbench.tuned) } else { 0 }

  <SoundStarter
    class="dark"
    style.--spare="{@spare_height}"
    on.keydown={keyboard.press(event)}
    on.keyup={keyboard.release(event)}
    on.contextmenu={player.let_go()}
  >
    <Masthead class="masthead"/>
    <div class="stage">
      <div class="view"><Compartment/></div>
      <Readout/>
      <Instrument/>
    </div>
    <Side/>
    <undo.Toasts/>
    <tooltips.Tooltips/>
  </SoundStarter>
}
