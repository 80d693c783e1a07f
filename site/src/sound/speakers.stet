// The way out to the browser's audio. It's a port, so that a page test can listen in.
import browser
import sound
import ./mixer { Cue, Mixer }

pub port Speakers {
  // A browser allows sound only after a key press, a click or a tap, so each of those has to call
  // this. It waits for as long as the browser is holding the sound back.
  allow() within forever

  // Plays a cue until the next one comes.
  play(cue: Cue) within forever -> playing | unavailable
}

pub data WebAudio {}

pub WebAudio is Speakers {
  fn allow(self) -> Speakers.allow {
    await resume()
    :ok
  }

  fn play(self, cue: Cue) -> Speakers.play {
    if await send(cue) { :playing } else { :unavailable }
  }
}

var context: AudioContext? = none
var latest: Cue? = none

// This is none until the audio thread has either started or refused to.
var is_working: Bool? = none

fn resume() {
  if @context is none and window.supports("AudioContext") {
    @context = AudioContext(latency_hint: :interactive)
  }

  if @context is some(audio) and audio.state != :running {
    await audio.resume() catch _ {}
  }
}

fn send(cue: Cue) -> Bool {
  @latest = cue
  await until @is_working is not none
  @is_working == true
}

// The mixer lasts only as long as the task that starts it.
task keep_mixer {
  run while @latest is not none

  await feed_mixer()
  @is_working = false
}

// This returns only if the mixer can't be started.
fn feed_mixer() {
  audio = @context else return
  first = @latest else return
  rate = audio.sample_rate
  var (node, kept) =
    await sound.keep(audio, () => Mixer(rate, first), Mixer.fill, channels: 2) else return
  node.connect(audio.destination)
  @is_working = true

  while @latest is some(sent) {
    await kept.run((edit it) => it.cue = copy sent)
    await until @latest != sent
  }
}
