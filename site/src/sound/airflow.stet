// The air on its way to the reeds: which way it's going, how far it has bent each hole so far, and
// its vibrato. Each of those takes a moment to catch up with the player.
import ../rules/harp { HoleNumber, hole_count }
import ../rules/hole { Breath, Pull }
import ../rules/notes { semitone }
import ../rules/playing { Playing }
import ./filter { ease }
import ./vibrato { Vibrato }

// How long the tongue takes to move, in seconds.
const bend_lag = 0.035

pub type Airflow {
  pub readonly direction: Breath = :draw,
  pub readonly vibrato: Vibrato = Vibrato(),
  pulls: [F64; hole_count] = [0.0; hole_count],
}

pub fn Airflow.new() -> Airflow { Airflow {} }

// No hole has air while the breath is turning round.
pub fn Airflow.reaches(self, number: HoleNumber, playing: Playing) -> Bool {
  playing.breath == @direction and playing.lips.covers(number)
}

// How far the pull on one hole has glided.
pub fn Airflow.pull_so_far(self, number: HoleNumber) -> Pull {
  @pulls[number - 1].round().to_int_clamped(0, 127 * semitone)
}

// Call this only once every reed has stopped, so that a blow never overlaps a draw.
pub fn Airflow.turn(edit self, breath: Breath) { @direction = breath }

// A note that follows a silence starts at the top of a pulse, and owes nothing to an earlier one.
pub fn Airflow.pulse(edit self, playing: Playing, is_silent: Bool, elapsed: F64) {
  is_pulsing = playing.has_vibrato and playing.breath is not none
  if is_silent and not is_pulsing { @vibrato = Vibrato() }
  @vibrato.advance(is_pulsing, elapsed)
}

// It's the pull that glides and never a pitch, so every pitch on the way comes from the rules. Only
// a hole that's sounding has a bend to glide from.
pub fn Airflow.glide(edit self, number: HoleNumber, pull: Pull, is_sounding: Bool, elapsed: F64) {
  claim is_sounding or @pull_so_far(number) == pull
  claim every other in 1..=10 {
    other == number or @pull_so_far(other) == (old self).pull_so_far(other)
  }

  claim identical((@direction, @vibrato), old (@direction, @vibrato))

  edit so_far = @pulls[number - 1]
  so_far = if is_sounding { ease(so_far, F64(pull), elapsed, bend_lag) } else { F64(pull) }
}
