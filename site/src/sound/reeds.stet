// The whole harmonica's sound. The air goes to ten voices, and theirs goes out between the hands.
import ../rules/harp { Harp, HoleNumber, hole_count }
import ../rules/playing { Playing }
import ./airflow { Airflow }
import ./hands { Hands }
import ./hiss { Hiss }
import ./voice { Voice }

pub type Reeds {
  rate: F64,
  airflow: Airflow = Airflow(),
  voices: List<Voice>,
  hiss: Hiss,
  hands: Hands,
  gain: F64 = 0.0,
}
  claim @voices.size == 10

  // A blow never overlaps a draw, even counting the reeds that are dying away.
  claim every voice in @voices { voice.is_silent() or voice.breath == @airflow.direction }

pub fn Reeds.new(rate: F64) -> Reeds {
  Reeds { rate, voices: List.filled(hole_count, Voice()), hiss: Hiss(rate), hands: Hands(rate) }
}

pub fn Reeds.is_silent(self) -> Bool { @voices.all(voice => voice.is_silent()) }

// Writes the next block of sound over a silent one.
pub fn Reeds.fill(edit self, edit block: [F64], harp: Harp, playing: Playing) {
  claim @follows(harp, playing) and @starts_in_tune(old self, harp, playing)
  claim if old @is_silent() { @has_caught_up(playing) }
  claim if not playing.has_vibrato and old (@is_steady() or @is_silent()) { @is_steady() }

  // A reed with no air never starts to sound.
  claim every i, voice in @voices {
    voice.has_air or voice.is_silent() or not (old @voices)[i].is_silent()
  }

  elapsed = F64(block.size) / @rate
  @move_air(playing, elapsed)
  @share_air(harp, playing)
  for edit voice in @voices { voice.add_to(edit block, @rate) }

  @hands.move(playing.is_cupped, @highest_pitch(), elapsed)
  @shape(edit block, playing.lips.width())
}

// Brings the air's direction, its vibrato and each hole's bend nearer to what's being played.
fn Reeds.move_air(edit self, playing: Playing, elapsed: F64) {
  claim identical(@voices, old @voices)
  claim every i, voice in @voices { voice.has_air or @airflow.pull_so_far(i + 1) == playing.pull }
  claim if old @is_silent() { @has_caught_up(playing) }
  claim if not playing.has_vibrato and old (@is_steady() or @is_silent()) { @is_steady() }

  is_silent = @is_silent()
  if is_silent and playing.breath is some(breath) { @airflow.turn(breath) }
  @airflow.pulse(playing, is_silent, elapsed)
  for i, voice in @voices {
    @airflow.glide(i + 1, playing.pull, voice.has_air and not voice.is_silent(), elapsed)
  }
}

// Gives air to the voices that it reaches, and takes it from the rest.
fn Reeds.share_air(edit self, harp: Harp, playing: Playing) {
  claim @follows(harp, playing)

  (breath, dip) = (@airflow.direction, @airflow.vibrato.dip())
  for i, edit voice in @voices {
    invariant every done in 0..i { @voice_follows(done + 1, harp, playing) }

    number = i + 1
    if @airflow.reaches(number, playing) {
      hole = harp.hole(number)
      bend = hole.cents_down(breath, @airflow.pull_so_far(number), dip)
      voice.give_air(breath, hole.reed(breath), bend, @rate)
    } else {
      voice.stop_air()
    }
  }
}

// Of the voices that have air, if any do.
fn Reeds.highest_pitch(self) -> Int? {
  @voices.filter_map(voice => if voice.has_air { some(voice.pitch) } else { none }).max()
}

// Takes the voices' sound through the hiss and the hands, and sets its loudness.
fn Reeds.shape(edit self, edit block: [F64], width: Int) {
  claim identical((@voices, @airflow), old (@voices, @airflow))

  // One breath is shared among the holes, so a chord is only a little louder than a note.
  gain = @airflow.vibrato.level() * (0.26 - 0.11 * @hands.cup) / F64(width).pow(0.4)
  for edit sample in block {
    @gain += (gain - @gain) * 100.0 / @rate
    sample = @gain * @hands.muffle(@hiss.roughen(sample))
  }
}

// The rest of this file is the words of the claims, here and in Mixer.fill. None of it runs.

// Whether the air goes to just the holes under the mouth, in the player's direction, and each of
// them has the pitch that this harmonica gives it. None gets air while the breath is turning round.
pub spec fn Reeds.follows(self, harp: Harp, playing: Playing) -> Bool {
  every number in 1..=10 { @voice_follows(number, harp, playing) }
}

spec fn Reeds.voice_follows(self, number: HoleNumber, harp: Harp, playing: Playing) -> Bool {
  voice = @voices[number - 1]
  if playing.breath == @airflow.direction and playing.lips.first <= number <= playing.lips.last {
    (pull, dip) = (@airflow.pull_so_far(number), @airflow.vibrato.dip())
    voice.has_air
      and voice.breath == @airflow.direction
      and voice.pitch == harp.hole(number).dipped_pitch(@airflow.direction, pull, dip)
  } else {
    not voice.has_air
  }
}

// Whether the breath has turned round and the bend has arrived.
pub spec fn Reeds.has_caught_up(self, playing: Playing) -> Bool {
  (playing.breath is none or playing.breath == @airflow.direction)
    and every number in 1..=10 { @airflow.pull_so_far(number) == playing.pull }
}

// Whether each reed that has been given air since `before` is at the pitch that the player asks of
// it, apart from the vibrato's dip.
pub spec fn Reeds.starts_in_tune(self, before: Reeds, harp: Harp, playing: Playing) -> Bool {
  every number in 1..=10 {
    voice = @voices[number - 1]
    if voice.has_air and not before.voices[number - 1].has_air {
      playing.breath is some(breath)
        and voice.pitch
          == harp.hole(number).dipped_pitch(breath, playing.pull, @airflow.vibrato.dip())
    }
  }
}

// Whether no reed that has air is below its hole's lower reed.
pub spec fn Reeds.stays_above_lower_reeds(self, harp: Harp) -> Bool {
  every number in 1..=10 {
    voice = @voices[number - 1]
    not voice.has_air or voice.pitch >= 100 * min(harp.hole(number).blow, harp.hole(number).draw)
  }
}

// Whether each reed that has air is at most `cents` below the pitch that's held, and never above
// it.
pub spec fn Reeds.dips_at_most(self, harp: Harp, cents: Int) -> Bool {
  every number in 1..=10 {
    voice = @voices[number - 1]
    held = harp.hole(number).pitch(@airflow.direction, @airflow.pull_so_far(number))
    not voice.has_air or 0 <= held - voice.pitch <= cents
  }
}

// Whether no vibrato is under way, and none takes anything from the loudness.
pub spec fn Reeds.is_steady(self) -> Bool {
  @airflow.vibrato.is_still() and @airflow.vibrato.level() == 1.0
}
