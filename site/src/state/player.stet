// What the player's hands are doing, and what that makes the harmonica play.
import ../rules/controls { Control, Held, Holder }
import ../rules/harp { Harp }
import ../rules/mouth
import ../rules/pose { Pose }

var stance = Pose {}
var held = Held()

pub live lips = @stance.mouth()
pub live breath = @held.breath()
pub live is_cupped = @held.has(:cup)
pub live tones = mouth.tones(Harp {}, @lips, @breath, 0)

pub fn is_holding(control: Control) -> Bool { @held.has(control) }

pub fn hold(control: Control, holder: Holder) { @held.press(control, holder) }

pub fn release(control: Control, holder: Holder) { @held.release(control, holder) }

pub fn point(event: PointerEvent) {
  @stance = Pose.at(event.x / event.width, event.y.to_int_clamped(-10_000, 10_000))
}

// A key that's let go in another window is never reported, and its note would drone on.
task let_go_on_leaving {
  loop {
    await Window.wait_for(["blur"])
    @held = Held()
  }
}
