// Everything that starts the sound. A browser allows it only after a tap, a click or a key.
import ../state/audio
import ../state/keyboard

// This is the page's outermost element, so that it hears a press anywhere.
pub view SoundStarter(children: view(), ...main) {
  // A button that's pressed by the keyboard, or by a screen reader, may send nothing but a click.
  task wake_on_click {
    loop {
      await Window.wait_for(["click"])
      audio.wake()
    }
  }

  <main
    on.pointerdown={audio.wake()}
    // A finger doesn't count as permission for sound until it's lifted.
    on.pointerup={audio.wake()}
    on.keydown={if starts_sound(event) { audio.wake() }}
    ...
  >
    children()
  </main>
}

// The five keys that play do. While the readout asks for a tap, so does any other.
fn starts_sound(event: KeyEvent) -> Bool {
  audio.needs_tap or keyboard.control_of(event) is not none
}
