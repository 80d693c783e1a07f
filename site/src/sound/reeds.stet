// The whole harmonica's sound: ten voices, the breath through them, and the hands round them.
import ../rules/harp { Harp, HoleNumber, hole_count }
import ../rules/hole { Breath, Pull }
import ../rules/mouth { Tone }
import ../rules/notes { semitone }
import ../rules/playing { Playing }
import ./filter { ease }
import ./hands { Hands }
import ./hiss { Hiss }
import ./vibrato { Vibrato }
import ./voice { Voice }

// How long the tongue takes to move, in seconds.
const bend_lag = 0.035

pub type Reeds {
  rate: F64,
  voices: List<Voice>,
  flow: Breath = :draw,
  pulls: [F64; hole_count] = [0.0; hole_count],
  vibrato: Vibrato = Vibrato(),
  hiss: Hiss,
  hands: Hands,
  gain: F64 = 0.0,
}
  claim @voices.size == 10

  // A blow never overlaps a draw, even counting the reeds that are dying away.
  claim every voice in @voices { voice.is_silent() or voice.breath == @flow }

pub fn Reeds.new(rate: F64) -> Reeds {
  Reeds { rate, voices: List.filled(hole_count, Voice()), hiss: Hiss(rate), hands: Hands(rate) }
}

pub fn Reeds.is_silent(self) -> Bool { @voices.all(voice => voice.is_silent()) }

// How far the pull on one hole has glided.
fn Reeds.pull_so_far(self, number: HoleNumber) -> Pull {
  @pulls[number - 1].round().to_int_clamped(0, 127 * semitone)
}

// Whether the air goes to just the holes under the mouth, in the player's direction, and each of
// them has the pitch that this harmonica gives it. None gets air while the breath is turning round.
pub spec fn Reeds.follows(self, harp: Harp, playing: Playing) -> Bool {
  every number in 1..=10 { @voice_follows(number, harp, playing) }
}

spec fn Reeds.voice_follows(self, number: HoleNumber, harp: Harp, playing: Playing) -> Bool {
  voice = @voices[number - 1]
  if playing.breath == @flow and playing.lips.first <= number <= playing.lips.last {
    voice.has_air
      and voice.breath == @flow
      and voice.pitch == harp.hole(number).dipped_pitch(@flow, @pull_so_far(number), @vibrato.dip())
  } else {
    not voice.has_air
  }
}

// Whether the breath has turned round and the bend has arrived.
pub spec fn Reeds.has_caught_up(self, playing: Playing) -> Bool {
  (playing.breath is none or playing.breath == @flow)
    and every number in 1..=10 { @pull_so_far(number) == playing.pull }
}

// Whether each reed that has been given air since `before` is at the pitch that the player asks of
// it, apart from the vibrato's dip.
pub spec fn Reeds.starts_in_tune(self, before: Reeds, harp: Harp, playing: Playing) -> Bool {
  every number in 1..=10 {
    voice = @voices[number - 1]
    if voice.has_air and not before.voices[number - 1].has_air {
      playing.breath is some(breath)
        and voice.pitch == harp.hole(number).dipped_pitch(breath, playing.pull, @vibrato.dip())
    }
  }
}

// Whether no reed that has air is below its hole's lower reed.
pub spec fn Reeds.stays_above_lower_reeds(self, harp: Harp) -> Bool {
  every number in 1..=10 {
    voice = @voices[number - 1]
    not voice.has_air or voice.pitch >= 100 * min(harp.hole(number).blow, harp.hole(number).draw)
  }
}

// Whether each reed that has air is at most `cents` below the pitch that's held, and never above
// it.
pub spec fn Reeds.dips_at_most(self, harp: Harp, cents: Int) -> Bool {
  every number in 1..=10 {
    voice = @voices[number - 1]
    not voice.has_air
      or 0 <= harp.hole(number).pitch(@flow, @pull_so_far(number)) - voice.pitch <= cents
  }
}

// Whether no vibrato is under way, and none takes anything from the loudness.
pub spec fn Reeds.is_steady(self) -> Bool { @vibrato.is_still() and @vibrato.level() == 1.0 }

// Writes the next block of sound over a silent one.
pub fn Reeds.fill(edit self, edit block: [F64], harp: Harp, playing: Playing) {
  claim @follows(harp, playing) and @starts_in_tune(old self, harp, playing)
  claim if old @is_silent() { @has_caught_up(playing) }
  claim if not playing.has_vibrato and old (@is_steady() or @is_silent()) { @is_steady() }

  // A reed with no air never starts to sound.
  claim every i, voice in @voices {
    voice.has_air or voice.is_silent() or not (old @voices)[i].is_silent()
  }

  elapsed = F64(block.size) / @rate
  @move_throat(playing, elapsed)
  tones = @follow(harp, playing, elapsed)
  for i, edit voice in @voices {
    invariant every done in 0..i { @voice_follows(done + 1, harp, playing) }

    prove if playing.breath == @flow and playing.lips.covers(i + 1) {
      tones[i + 1 - playing.lips.first].hole == i + 1
    }

    if tones.first_where(it => it.hole == i + 1) is some(tone) {
      voice.give_air(tone, harp.hole(tone.hole).reed(tone.breath) * semitone - tone.pitch, @rate)
    } else {
      voice.stop_air()
    }

    voice.add_to(edit block, @rate)
  }

  @hands.move(playing.is_cupped, tones.max_by(tone => tone.pitch)?.pitch, elapsed)
  @shape(edit block, playing.lips.width())
}

// A note that follows a rest starts at the top of a pulse, and owes nothing to an earlier one.
fn Reeds.move_throat(edit self, playing: Playing, elapsed: F64) {
  is_pulsing = playing.has_vibrato and playing.breath is not none
  if @is_silent() and not is_pulsing { @vibrato = Vibrato() }
  @vibrato.advance(is_pulsing, elapsed)
}

// It's the pull that glides and never a pitch, so every pitch on the way comes from the rules. And
// the air turns round only once every reed has stopped, so a blow never overlaps a draw.
fn Reeds.follow(edit self, harp: Harp, playing: Playing, elapsed: F64) -> List<Tone> {
  claim identical(@voices, old @voices)
  claim every i, voice in @voices { voice.has_air or @pull_so_far(i + 1) == playing.pull }
  claim if old @is_silent() { @has_caught_up(playing) }
  claim if playing.breath == @flow {
    result.size == playing.lips.width() and every i, tone in result {
      tone.hole == playing.lips.first + i
        and tone.breath == @flow
        and tone.pitch
          == harp.hole(tone.hole).dipped_pitch(@flow, @pull_so_far(tone.hole), @vibrato.dip())
    }
  } else {
    result.is_empty()
  }

  if @is_silent() { @flow = playing.breath else @flow }

  // Only a hole that's sounding has a bend to glide from.
  asked = F64(playing.pull)
  for i, voice in @voices {
    is_sounding = voice.has_air and not voice.is_silent()
    @pulls[i] = if is_sounding { ease(@pulls[i], asked, elapsed, bend_lag) } else { asked }
  }

  if playing.breath != @flow { return [] }
  mouth.tones(harp, playing.lips, @flow, playing.pull).map(tone => {
    (pull, dip) = (@pull_so_far(tone.hole), @vibrato.dip())
    Tone { ..tone, pitch: harp.hole(tone.hole).dipped_pitch(tone.breath, pull, dip) }
  })
}

// Takes the voices' sound through the hiss and the hands, and sets its loudness.
fn Reeds.shape(edit self, edit block: [F64], width: Int) {
  claim identical((@voices, @flow, @pulls, @vibrato), old (@voices, @flow, @pulls, @vibrato))

  // One breath is shared among the holes, so a chord is only a little louder than a note.
  gain = @vibrato.level() * (0.26 - 0.11 * @hands.cup) / F64(width).pow(0.4)
  for edit sample in block {
    @gain += (gain - @gain) * 100.0 / @rate
    sample = @gain * @hands.muffle(@hiss.roughen(sample))
  }
}
