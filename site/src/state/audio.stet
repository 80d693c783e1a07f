// What the page wants to be heard, and whether it's allowed yet. It keeps the speakers told.
import browser
import tab
import ../sound/mixer { Cue }
import ../sound/speakers { Speakers }
import ./player
import ./workbench

var is_awake = false

// A mouse or a key is heard from its first press, but a finger only once one has lifted.
pub var needs_tap = navigator.max_touch_points > 0

pub var has_failed = false
pub var has_rails = true
pub var has_bass = false
pub var is_muted = false

live cue = Cue {
  harp: workbench.tuned,
  playing: player.now,
  has_rails: @has_rails,
  bass_key: if @has_bass { workbench.root } else { none },
  is_muted: @is_muted or not tab.visible,
}

pub fn toggle_rails() { @has_rails = not @has_rails }

pub fn toggle_bass() { @has_bass = not @has_bass }

pub fn toggle_mute() { @is_muted = not @is_muted }

// Only SoundStarter calls this. A browser that isn't ready leaves it waiting, so a later try
// mustn't queue up behind it.
pub action wake() {
  overlap if running

  @is_awake = true
  if await Speakers.allow() is :ok { @needs_tap = false }
}

task play {
  run while @is_awake

  loop {
    sent = @cue
    if await Speakers.play(sent) is not :playing { break }
    await until @cue != sent
  }

  @has_failed = true
}
