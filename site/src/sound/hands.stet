// The hands round the harmonica. Closing them sweeps a resonance down through the harmonics, which
// is the "wah".
import ../rules/notes
import ./filter { Filter, ease }

// Where the hands resonate when they're open, and when they're as tight as they go, in hertz.
const when_open = 7000.0
const at_tightest = 711.0

// How long they take to close or open, in seconds.
const cup_lag = 0.06

// They loosen for a high note faster than its reed speaks, but not so fast as to click.
const loosen_lag = 0.012

pub type Hands {
  // This runs from 0 for open hands to 1 for closed ones.
  pub readonly cup: F64 = 0.0,

  rate: F64,
  when_closed: F64 = at_tightest,
  filter: Filter,
}

pub fn Hands.new(rate: F64) -> Hands { Hands { rate, filter: Filter(9000.0, 0.7, rate) } }

// The hands close to just under the highest pitch that has air. Any tighter, and they'd smother the
// note itself along with its overtones.
pub fn Hands.move(edit self, is_cupped: Bool, highest: Int?, elapsed: F64) {
  @cup = ease(@cup, if is_cupped { 1.0 } else { 0.0 }, elapsed, cup_lag)
  if highest is some(pitch) {
    wanted = max(0.8 * notes.hertz(pitch), at_tightest)
    @when_closed = ease(@when_closed, wanted, elapsed, loosen_lag)
  }

  @filter.tune(when_open * (@when_closed / when_open).pow(@cup), 0.7 + 1.5 * @cup, @rate)
}

// Takes in a sample, and gives what gets out between them.
pub fn Hands.muffle(edit self, sample: F64) -> F64 {
  @filter.feed(sample)
  @filter.low
}
