// How far the player is through the riff that's chosen in the songbook.
import ../rules/step { Exercise, Step }
import ./editor
import ./recorder
import ./songbook

var reached: Size = 0

live steps: List<Step> = songbook.chosen?.steps else []

pub live exercise = Exercise {
  steps: @steps,
  reached: @reached,
  is_taught: songbook.chosen is not none and editor.typed is none and not recorder.is_recording,
}

pub fn go_to(place: Size) { @reached = place }

// A riff may also be changed or deleted in another tab.
task start_changed_riff_over {
  restart on songbook.chosen_id, @steps

  @reached = 0
}
