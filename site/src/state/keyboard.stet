// The keys, which work anywhere on the page but where text is typed.
import widgets/shortcuts { Command }
import ../rules/controls { Control }
import ../rules/pose { Arrow }
import ./player

pub const commands = [
  Command { id: Arrow.left, label: "Slide down a hole", keys: "left" },
  Command { id: Arrow.right, label: "Slide up a hole", keys: "right" },
  Command { id: Arrow.up, label: "Bend less, and then widen", keys: "up" },
  Command { id: Arrow.down, label: "Narrow, and then bend more", keys: "down" },
]

var listener = shortcuts.Listener()

pub fn press(event: KeyEvent) {
  if may_hide_a_release(event) { player.let_go() }
  if control_of(event) is some(control) {
    // Otherwise a select that has the focus would jump to the option with this letter.
    event.prevent_default()
    player.hold(control, :key)
  } else if not is_shortcut(event) and @listener.press(event, commands) is some(arrow) {
    player.move(arrow)
  }
}

// Which of the five keys a press holds down, if any.
pub fn control_of(event: KeyEvent) -> Control? {
  if is_shortcut(event) { none } else { Control.for_key(event.code) }
}

// These are left to the browser.
fn is_shortcut(event: KeyEvent) -> Bool { event.ctrl or event.meta or event.alt }

// A Mac doesn't report a key that's let go while Command is down. Nor does an open list, and the
// keys that open one differ from system to system.
fn may_hide_a_release(event: KeyEvent) -> Bool {
  event.meta or (event.in_text_field and Control.for_key(event.code) is none)
}

// A text field keeps its presses from `press`. Its releases still get out, for a key that was
// already down.
pub fn type_text(event: KeyEvent) {
  if event.meta { player.let_go() }
  event.stop_propagation()
}

pub fn release(event: KeyEvent) {
  if Control.for_key(event.code) is some(control) { player.release(control, :key) }
}
