// The sound of one hole, built up from its harmonics.
import math { tau }
import ../rules/hole { Breath }
import ../rules/notes { Note, semitone }

const harmonics = 16

// How long a reed takes to speak and to stop, in seconds.
const attack = 0.028
const release = 0.018

// The phase is kept as a point that turns round a circle, so that a sample needs no trigonometry.
pub type Voice {
  pub readonly has_air: Bool = false,

  // A voice keeps these while it dies away.
  pub readonly breath: Breath = :draw,
  pub readonly pitch: Int = 0,

  level: F64 = 0.0,
  x: F64 = 1.0,
  y: F64 = 0.0,
  turn_x: F64 = 1.0,
  turn_y: F64 = 0.0,
  weights: [F64; harmonics] = [0.0; harmonics],
}

pub fn Voice.new() -> Voice { Voice {} }

pub fn Voice.is_silent(self) -> Bool { @level == 0.0 }

// `note` is the reed's own, and `bend` is how many cents below that it's to sound.
pub fn Voice.give_air(edit self, breath: Breath, note: Note, bend: Int, rate: F64) {
  claim @has_air and @breath == breath and @pitch == 100 * note - bend

  (@has_air, @breath, @pitch) = (true, breath, note * semitone - bend)
  hertz = notes.hertz(@pitch)
  (@turn_x, @turn_y) = ((tau * hertz / rate).cos(), (tau * hertz / rate).sin())

  var power = 0.0
  for i in 0..harmonics {
    is_audible = hertz * F64(i + 1) < 0.45 * rate
    @weights[i] = if is_audible { weight(i + 1, hertz, bend) } else { 0.0 }
    power += @weights[i] * @weights[i]
  }

  for edit each in @weights { each /= power.sqrt() }
}

pub fn Voice.stop_air(edit self) { @has_air = false }

// A free reed chops the air into pulses that are rich in odd harmonics. The mouth and the cover
// then ring at pitches of their own, and a player bends by lowering the mouth's.
fn weight(harmonic: Int, fundamental: F64, bend: Int) -> F64 {
  hertz = fundamental * F64(harmonic)
  reed = (if harmonic % 2 == 1 { 1.0 } else { 0.7 }) / F64(harmonic)
  throat = peak(hertz, 2000.0 - 2.2 * F64(min(bend, 350)), 650.0)
  cover = peak(hertz, 3600.0, 900.0)
  reed * (0.6 + 1.5 * throat + 0.7 * cover) / (1.0 + (hertz / 5500.0).powi(4))
}

fn peak(hertz: F64, center: F64, width: F64) -> F64 {
  1.0 / (1.0 + ((hertz - center) / width).powi(2))
}

// Adds the voice to a block. It swells while it has air, and dies right away once it hasn't.
pub fn Voice.add_to(edit self, edit block: [F64], rate: F64) {
  claim (@has_air, @breath, @pitch) == old (@has_air, @breath, @pitch)

  // A voice that has stopped adds nothing until it's given air again.
  claim if old @is_silent() and not @has_air { @is_silent() and identical(block, old block) }

  if @is_silent() and not @has_air { return }
  change = if @has_air { 1.0 / (attack * rate) } else { -1.0 / (release * rate) }
  for edit sample in block {
    @level = (@level + change).clamp(0.0, 1.0)
    (@x, @y) = (@x * @turn_x - @y * @turn_y, @x * @turn_y + @y * @turn_x)

    // The overtones come in later than the fundamental, as the reed swings wider.
    sample += @level * (@weights[0] * @y + @level * @overtones())
  }

  // Rounding would slowly take the point off its circle.
  radius = @x.hypot(@y)
  (@x, @y) = (@x / radius, @y / radius)
}

// Each harmonic follows from the two below it, since sin((n + 1)a) = 2 cos(a) sin(na) - sin((n -
// 1)a).
fn Voice.overtones(self) -> F64 {
  var below = 0.0, sine = @y, sum = 0.0
  for i in 1..harmonics {
    (below, sine) = (sine, 2.0 * @x * sine - below)
    sum += @weights[i] * sine
  }

  sum
}
