// The time that the wheels and the bass both keep. Each beat is split in three, as a shuffle's is.

// A bar lasts 2.5 seconds, which is also how long the car on the screen takes to sway.
pub const beats_a_minute = 96.0

pub const ticks_a_beat = 3
pub const ticks_a_bar = 4 * ticks_a_beat
pub const bars_a_chorus = 12

pub type Tick = Int where 0 <= it < ticks_a_bar * bars_a_chorus

pub type Shuffle { samples_a_tick: F64, until_next: F64 = 0.0, next: Tick = 0 }

pub fn Shuffle.new(rate: F64) -> Shuffle {
  Shuffle { samples_a_tick: rate * 60.0 / beats_a_minute / F64(ticks_a_beat) }
}

// Moves on by one block, and gives the tick that falls in it, if there is one.
pub fn Shuffle.advance(edit self, samples: Int) -> Tick? {
  @until_next -= F64(samples)
  if @until_next >= 0.0 { return none }
  @until_next += @samples_a_tick
  tick = @next
  @next = (tick + 1) % (ticks_a_bar * bars_a_chorus)
  tick
}
