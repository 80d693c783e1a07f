// The take that's being recorded. It hears only the player's own breath, and so never Show me.
import ../rules/recording { Sound, Take }
import ../rules/target { shortest_note }
import ./player
import ./songbook
import ./workbench

var current: Take? = none

pub live is_recording = @current is not none

live sound = Sound.of(workbench.tuned, player.own)

fn now() -> Int { Clock.monotonic_micros() / 1000 }

pub fn start() {
  if not @is_recording { @current = Take() }
}

pub fn stop() {
  ended = @current.take() else return
  songbook.add_take(ended.finish(now()) else return)
}

task take_down {
  run while @is_recording
  restart on @sound

  (heard, since) = (@sound, now())
  if heard is :steady(_) { await sleep(shortest_note) }
  if edit @current is some(it) {
    match heard {
      :steady(target) => it.begin(target, since)
      :silence => it.fall_silent(since)
      :slide => {}
    }
  }

  if @current?.is_full() == true { stop() }
}
