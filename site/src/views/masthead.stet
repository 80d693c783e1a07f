// The title, and the switches for what's heard.
import icons { Icon }
import ../state/audio

pub view Masthead(...header) {
  <header ...>
    <h1>"Night Train Harmonica"</h1>
    <div class="switches" role="group" aria-label="Sound">
      <Switch
        is_on={audio.has_rails}
        data-tip="The wheels keep time"
        on.click={audio.toggle_rails()}
      >
        <Icon name={icons.train_track}/>"Rails"
      </Switch>
      <Switch
        is_on={audio.has_bass}
        data-tip="A neighbor plays twelve bars in the key of your blues"
        on.click={audio.toggle_bass()}
      >
        <Icon name={icons.guitar}/>"Bass"
      </Switch>
      <Switch is_on={audio.is_muted} on.click={audio.toggle_mute()}>
        <Icon name={icons.volume_x}/>"Mute"
      </Switch>
    </div>
    if audio.has_failed {
      <p class="alert warning" role="alert">
        "This browser wouldn't start the sound. It needs Web Audio, on a secure (https) page."
      </p>
    }
  </header>
}

view Switch(is_on: Bool, children: view(), ...button) {
  <button class="switch small" aria-pressed={is_on} ...>children()</button>
}
