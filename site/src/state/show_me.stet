// What the traveler plays unaided, which is Show me or a reed that's being tried out. Everything
// that ends either of them early is in this file.
import ../rules/harp { Reed }
import ../rules/mouth { Mouth }
import ../rules/playing { Gesture, Playing }
import ../rules/step
import ./editor
import ./panels
import ./player
import ./practice
import ./recorder
import ./songbook
import ./workbench

// The step that Show me is playing, for as long as it runs.
pub var step_shown: Int? = none

pub fn start() { perform(step.demonstration(practice.steps, workbench.tuned)) }

pub fn stop() { perform.stop() }

// Even a reed that's being tried out is sounded by moving the mouth to its hole.
pub fn try_out(reed: Reed) {
  playing = Playing { lips: Mouth { first: reed.hole, last: reed.hole }, breath: reed.breath }
  perform([Gesture { playing, length: 450ms }])
}

action perform(gestures: List<Gesture>) {
  restart if running

  on_exit(() => show(none))
  for gesture in gestures {
    show(gesture)
    await sleep(gesture.length)
  }
}

fn show(gesture: Gesture?) {
  player.set_unaided(gesture?.playing)
  @step_shown = gesture?.step
}

// There's only one mouth, and the player's own breath comes first.
task end_for_the_player {
  run while perform.running and player.effort is not none

  stop()
}

// The player has started over or turned to something else, or another tab has changed the riff.
task end_on_moving_on {
  restart on panels.current, practice.attempts, songbook.chosen_id, practice.steps

  stop()
}

// The editor takes the place of the riff's card, and so of the Stop that's on it.
task end_for_the_editor {
  run while editor.typed is not none

  stop()
}

// A take opens in silence, though Show me may be started again during it.
task end_for_a_take {
  run while recorder.is_recording

  stop()
}

// Show me is worked out for one tuning, and would play wrong notes in another. An Undo or another
// tab can retune while it plays. A try-out goes on, since it's there to let a retuning be heard.
task end_on_retuning {
  restart on workbench.tuned

  if @step_shown is not none { stop() }
}
