// The compartment's short echo, from a few delay lines that feed back into themselves.

// These lengths, in seconds, share no simple ratio, so that no one pitch rings.
const left_delays = [0.0297, 0.0411, 0.0533, 0.0677]
const right_delays = [0.0319, 0.0379, 0.0571, 0.0641]

type Echo { past: List<F64>, at: Int = 0, dulled: F64 = 0.0 }
  claim 0 <= @at < @past.size

fn Echo.new(seconds: F64, rate: F64) -> Echo {
  Echo { past: List.filled((seconds * rate).to_int_clamped(1, 100_000), 0.0) }
}

fn Echo.next(edit self, sample: F64) -> F64 {
  heard = @past[@at]
  @dulled += 0.35 * (heard - @dulled)

  // The tiny offset keeps a dying echo out of the subnormal floats, which are slow.
  @past[@at] = sample + 0.66 * @dulled + 1e-18
  @at = if @at + 1 == @past.size { 0 } else { @at + 1 }
  @dulled
}

pub type Room { left: List<Echo>, right: List<Echo> }

pub fn Room.new(rate: F64) -> Room {
  Room {
    left: left_delays.map(seconds => Echo(seconds, rate)),
    right: right_delays.map(seconds => Echo(seconds, rate)),
  }
}

// Takes in a sample, and gives the echo at each ear.
pub fn Room.next(edit self, sample: F64) -> (F64, F64) {
  var left = 0.0, right = 0.0
  for edit echo in @left { left += echo.next(sample) }
  for edit echo in @right { right += echo.next(sample) }

  (0.07 * left, 0.07 * right)
}
