// Counts out the beat for the wheels and the bass, round and round a twelve-bar chorus.
import ../rules/beat { beat_ms, ticks_a_beat }

// A bar lasts 2.5 seconds, which is also how long the car on the screen takes to sway.
pub const ticks_a_bar = 4 * ticks_a_beat
pub const bars_a_chorus = 12
const ticks_a_chorus = ticks_a_bar * bars_a_chorus

// A place in the chorus, in ticks from its start.
pub type ChorusPlace = Int where 0 <= it < ticks_a_chorus

pub type Shuffle { samples_a_tick: F64, until_next: F64 = 0.0, next: ChorusPlace = 0 }

pub fn Shuffle.new(rate: F64) -> Shuffle {
  Shuffle { samples_a_tick: rate * F64(beat_ms) / 1000.0 / F64(ticks_a_beat) }
}

// Moves on by one block. If a tick falls in it, this gives that tick's place.
pub fn Shuffle.advance(edit self, samples: Int) -> ChorusPlace? {
  @until_next -= F64(samples)
  if @until_next >= 0.0 { return none }
  @until_next += @samples_a_tick
  place = @next
  @next = (place + 1) % ticks_a_chorus
  place
}
