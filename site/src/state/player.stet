// What the player's hands are doing, and what that makes the harmonica play.
import ../rules/controls { Control, Held, Holder }
import ../rules/finger { Finger, Fingers, Spot }
import ../rules/hole { Breath }
import ../rules/lungs { Air }
import ../rules/notes { semitone }
import ../rules/playing { Playing }
import ../rules/pose { Arrow, Pose }
import ./workbench

var stance = Pose {}
var held = Held()
var fingers = Fingers()
var last_breath = Breath.draw
pub var air: Air = lungs.at_rest

// What show_me.stet has the traveler play in the player's place.
var unaided: Playing? = none

// A finger breathes by itself, unless a key or a pad says otherwise.
pub live effort: Breath? = @held.breath() else @fingers.latest()?.breath

// The way that the player is trying to breathe, if their lungs can go no further.
pub live spent_breath: Breath? = if @effort is some(way) and not lungs.allow(@air, way) {
  way
} else {
  none
}

pub live own = Playing {
  lips: @stance.mouth(),
  breath: if @spent_breath is none { @effort } else { none },
  pull: @stance.pull + (if @held.has(:bend) { semitone } else { 0 }),
  is_cupped: @held.has(:cup),
  has_vibrato: @held.has(:vibrato),
}

pub live now = @unaided else @own
pub live lips = @now.lips
pub live is_cupped = @now.is_cupped
pub live tones = @now.tones(workbench.tuned)
pub live heard = @tones.filter_map(tone => notes.heard_as(tone.pitch))

pub fn set_unaided(playing: Playing?) { @unaided = playing }

pub fn is_holding(control: Control) -> Bool { @held.has(control) }

pub fn hold(control: Control, holder: Holder) { @held.press(control, holder) }

pub fn release(control: Control, holder: Holder) { @held.release(control, holder) }

pub fn move(arrow: Arrow) { @stance = @stance.moved(workbench.tuned, arrow) }

// Call this whenever a key's release may not be reported, as when a list or a menu opens.
pub fn let_go() {
  @held = Held()
  @fingers = Fingers()
}

// There's only one mouth, so while any finger is down, only the latest moves it.
fn has_the_mouth(event: PointerEvent) -> Bool {
  @fingers.latest() is none or @fingers.latest()?.id == event.id
}

fn follow_latest_finger() {
  @stance = @fingers.latest()?.pose(workbench.tuned) else @stance
}

// The style sheets choose the surface's scale, as --px. It's found here from how tall the surface
// has come out, so that a press lands on the rung that's drawn under it.
fn spot_of(event: PointerEvent) -> Spot {
  scale = event.height / F64(pose.surface_height(workbench.tuned))
  Spot { x: event.x, y: event.y, width: event.width, scale }
}

pub fn point(event: PointerEvent) {
  @fingers.move(event.id, spot_of(event))
  if not has_the_mouth(event) { return }
  @stance = @fingers.latest()?.pose(workbench.tuned) else spot_of(event).pose(workbench.tuned)
}

pub fn put_down(event: PointerEvent) {
  if event.button != 0 { return }
  @fingers.put_down(Finger(workbench.tuned, event.id, spot_of(event), @last_breath))
  follow_latest_finger()
}

task remember_breath {
  restart on @effort

  @last_breath = @effort else @last_breath
}

pub fn lift(event: PointerEvent) {
  had_the_mouth = has_the_mouth(event)
  @fingers.lift(event.id)
  if had_the_mouth { follow_latest_finger() }
}

// Otherwise a pointer that left by way of the chart would leave every later note bent.
pub fn leave(event: PointerEvent) {
  if has_the_mouth(event) { @stance.pull = 0 }
}

task breathe {
  run while @effort is not none or @air != lungs.at_rest

  loop {
    await sleep(100ms)
    @air = lungs.after(@air, @effort, 100)
  }
}

// A key that's let go in another window is never reported, and its note would drone on.
task let_go_on_leaving {
  loop {
    await Window.wait_for(["blur", "visibilitychange"])
    let_go()
  }
}
