// The title, and the switches for what's heard.
import icons { Icon }
import ../state/speaker

pub view Masthead(...header) {
  <header ...>
    <h1>"Night Train Harmonica"</h1>
    <button
      class="ghost icon"
      aria-label="Mute"
      aria-pressed={speaker.is_muted}
      data-tip="Mute"
      on.click={speaker.toggle_mute()}
    >
      <Icon name={if speaker.is_muted { icons.volume_x } else { icons.volume_2 }}/>
    </button>
    if speaker.has_failed {
      <p class="alert warning" role="alert">
        "This browser wouldn't start the sound. It needs Web Audio, on a secure (https) page."
      </p>
    }
  </header>
}
