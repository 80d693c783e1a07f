// The rumble under the floor, and the wheels going over the joints in the rails.
import ../rules/beat { ticks_a_beat }
import ./filter { Filter, Noise }
import ./shuffle { ChorusPlace }

pub type Rails {
  noise: Noise,
  rumble: Filter,
  thump: Filter,
  click: Filter,
  knock: F64 = 0.0,
  decay: F64,
}

pub fn Rails.new(rate: F64) -> Rails {
  Rails {
    noise: Noise(20260.0),
    rumble: Filter(95.0, 0.7, rate),
    thump: Filter(150.0, 2.5, rate),
    click: Filter(1100.0, 1.2, rate),
    decay: (-1.0 / (0.028 * rate)).exp(),
  }
}

// A truck's two axles cross each joint as "da-dum", and the second lands on the beat.
pub fn Rails.play_at(edit self, place: ChorusPlace) {
  accent = if (place + 1) / ticks_a_beat % 2 == 1 { 1.0 } else { 0.6 }
  match place % ticks_a_beat {
    0 => @knock = accent
    2 => @knock = 0.6 * accent
    else => {}
  }
}

pub fn Rails.next(edit self) -> F64 {
  hiss = @noise.next()
  @knock *= @decay
  @rumble.feed(hiss)
  @thump.feed(hiss * @knock)
  @click.feed(hiss * @knock * @knock)
  0.3 * @rumble.low + 0.6 * @thump.band + 0.12 * @click.band
}
