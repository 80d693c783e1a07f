// The hiss of the breath through the reeds.
import ./filter { Filter, Noise }

pub type Hiss { noise: Noise, filter: Filter }

pub fn Hiss.new(rate: F64) -> Hiss {
  Hiss { noise: Noise(48271.0), filter: Filter(2400.0, 0.8, rate) }
}

// The hiss swells with each swing of a reed, so silence has none.
pub fn Hiss.roughen(edit self, sample: F64) -> F64 {
  @filter.feed(@noise.next())
  sample + 0.16 * sample.abs() * @filter.band
}
