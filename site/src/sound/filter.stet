// The small parts that the sounds are built from.
import math { pi }

// A state-variable filter, which stays stable while its cutoff is swept.
pub type Filter {
  pub readonly low: F64 = 0.0,
  pub readonly band: F64 = 0.0,
  first: F64 = 0.0,
  second: F64 = 0.0,
  warp: F64 = 0.0,
  scale: F64 = 0.0,
}

pub fn Filter.new(hertz: F64, resonance: F64, rate: F64) -> Filter {
  var filter = Filter {}
  filter.tune(hertz, resonance, rate)
  filter
}

pub fn Filter.tune(edit self, hertz: F64, resonance: F64, rate: F64) {
  @warp = (pi * min(hertz / rate, 0.45)).tan()
  @scale = 1.0 / (1.0 + @warp * (@warp + 1.0 / resonance))
}

// Takes in one sample, after which `low` and `band` hold what passed.
pub fn Filter.feed(edit self, sample: F64) {
  @band = @scale * (@first + @warp * (sample - @second))
  @low = @second + @warp * @band
  @first = 2.0 * @band - @first
  @second = 2.0 * @low - @second
}

// White noise, by Park and Miller's generator, whose products fit exactly in a float.
pub type Noise { state: F64 }

pub fn Noise.new(seed: F64) -> Noise { Noise { state: seed } }

pub fn Noise.next(edit self) -> F64 {
  modulus = 2147483647.0
  product = @state * 16807.0
  @state = product - modulus * (product / modulus).floor()
  2.0 * @state / modulus - 1.0
}

// Where a value has got to, after easing toward a target for `elapsed` seconds. It covers about two
// thirds of the way in each `lag`.
pub fn ease(from: F64, to: F64, elapsed: F64, lag: F64) -> F64 {
  to + (from - to) * (-elapsed / lag).exp()
}
