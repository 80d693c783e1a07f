// The keys, which work anywhere on the page but where text is typed.
import widgets/shortcuts { Command }
import ../rules/controls { Control }
import ../rules/pose { Arrow }
import ./player
import ./speaker

pub const commands = [
  Command { id: Arrow.left, label: "Slide down a hole", keys: "left" },
  Command { id: Arrow.right, label: "Slide up a hole", keys: "right" },
  Command { id: Arrow.up, label: "Bend less, and then widen", keys: "up" },
  Command { id: Arrow.down, label: "Narrow, and then bend more", keys: "down" },
]

var listener = shortcuts.Listener()

pub fn press(event: KeyEvent) {
  // Any key may do in place of a tap.
  if speaker.needs_tap { speaker.wake() }

  // A Mac doesn't report a key that's let go while Command is down.
  if event.meta { player.let_go() }

  // Nor does an open list, and the keys that open one differ from system to system.
  if event.in_text_field and Control.for_key(event.code) is none { player.let_go() }
  if event.ctrl or event.meta or event.alt { return }

  if Control.for_key(event.code) is some(control) {
    // Otherwise a select that has the focus would jump to the option with this letter.
    event.prevent_default()
    speaker.wake()
    player.hold(control, :key)
  } else if @listener.press(event, commands) is some(arrow) {
    player.move(arrow)
  }
}

// A text field keeps its presses from `press`. Its releases still get out, for a key that was
// already down.
pub fn type_text(event: KeyEvent) {
  if event.meta { player.let_go() }
  event.stop_propagation()
}

pub fn release(event: KeyEvent) {
  if Control.for_key(event.code) is some(control) { player.release(control, :key) }
}
