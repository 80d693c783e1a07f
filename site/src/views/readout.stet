// The line over the harmonica, where the player's eyes are. It says what's sounding, what to play
// next and how much breath is left.
import icons { Icon }
import ../rules/caption
import ../rules/lungs
import ../state/audio
import ../state/course
import ../state/player
import ../state/practice
import ../state/recorder
import ../state/workbench

pub view Readout() {
  <div class="readout">
    <Sounding/>
    <p class="prompt"><Prompt/><StopRecording/><NextLesson/></p>
    <label>"Lungs" <meter min="0" max={lungs.capacity} value={player.air}></meter></label>
  </div>
}

view Sounding() {
  <p class="now" data-breath={player.now.breath?.name}>
    if audio.needs_tap {
      <strong>"Tap once for sound"</strong>
    } else if player.now.breath is some(breath) {
      <strong>"{caption.pitches(player.tones)} "</strong>
      {caption.place(breath, player.lips)}
      if caption.bend(workbench.tuned, player.tones) is some(bend) { ", {bend}" }
      if player.now.has_vibrato { ", vibrato" }
    } else {
      match player.spent_breath {
        some(:draw) => "Your lungs are full. Blow, or rest."
        some(:blow) => "You're out of air. Draw, or rest."
        none => "Press a note, or hold Draw or Blow."
      }
    }
  </p>
}

view Prompt() {
  <span role="status">
    if practice.wanted is some(target) {
      "Next: "
      <b data-breath={practice.hint?.breath?.name}>{target.instruction(workbench.tuned)}</b>
    } else if practice.is_teaching {
      "You have it!"
    } else if recorder.is_recording {
      <b>"Recording"</b>
    }
  </span>
}

// On a phone, the Songbook is out of sight while the player is at the harmonica.
view StopRecording() {
  if recorder.is_recording {
    <button class="primary small" on.click={recorder.stop()}>
      <Icon name={icons.square}/>"Stop"
    </button>
  }
}

view NextLesson() {
  if course.up_next is some(next) {
    <button class="primary small" on.click={practice.begin_lesson(next)}>"Next lesson"</button>
  }
}
