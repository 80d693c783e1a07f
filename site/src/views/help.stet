// How to play, and why a harmonica bends.
import widgets/shortcuts
import ../state/keyboard

pub view Help() {
  <h2>"Your mouth is the pointer"</h2>
  <p>
    "Slide it along the holes. Move it up the metal cover to take in as many as four, or down a "
    "hole’s ladder to bend."
  </p>
  <h2>"Your left hand does the rest"</h2>
  <p>
    "Hold " <kbd>"F"</kbd> " to blow and " <kbd>"D"</kbd> " to draw. " <kbd>"S"</kbd>
    " bends by one more semitone, and " <kbd>"A"</kbd> " cups your hands. Pressing a note on the "
    "chart breathes for you, and so does pressing the harmonica."
  </p>
  <p>
    "Hold " <kbd>"V"</kbd> " for a throat vibrato, which makes a long note throb. A hole’s lower "
    "reed can go no lower, so there only the loudness pulses."
  </p>
  <h2>"Why it bends"</h2>
  <p>
    "Each hole has a blow reed and a draw reed. The higher one can be pulled down toward the lower "
    "one, and never past it. So a wider gap holds more notes, and retuning changes the gap."
  </p>
  <h2>"Without a pointer"</h2>
  <shortcuts.Sheet commands={keyboard.commands}/>
}
