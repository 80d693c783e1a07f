// The line over the harmonica, which says what's sounding and how much breath is left.
import ../rules/caption
import ../rules/lungs
import ../state/player
import ../state/speaker
import ../state/workbench
import ./lesson { Prompt }

pub view Readout() {
  <div class="readout">
    <p class="now" data-breath={player.now.breath?.name}>
      if speaker.needs_tap {
        <strong>"Tap once for sound"</strong>
      } else if player.now.breath is some(breath) {
        <strong>"{caption.pitches(player.tones)} "</strong>
        {caption.place(breath, player.lips)}
        if caption.bend(workbench.tuned, player.tones) is some(bend) { ", {bend}" }
        if player.now.has_vibrato { ", vibrato" }
      } else {
        match player.spent_breath {
          some(:draw) => "Your lungs are full. Blow, or rest."
          some(:blow) => "You're out of air. Draw, or rest."
          none => "Press a note, or hold Draw or Blow."
        }
      }
    </p>
    <Prompt/>
    <label>"Lungs" <meter min="0" max={lungs.capacity} value={player.air}></meter></label>
  </div>
}
