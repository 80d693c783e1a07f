// Everything that's heard, mixed to stereo. This runs on the browser's audio thread.
import ../rules/blues { Root }
import ../rules/harp { Harp }
import ../rules/playing { Playing }
import ./bass { Bass }
import ./rails { Rails }
import ./reeds { Reeds }
import ./room { Room }
import ./shuffle { Shuffle }

// What the page wants to be heard. It sends a new one whenever any of it changes.
pub data Cue {
  harp: Harp,
  playing: Playing,
  has_rails: Bool = false,
  bass_key: Root? = none,
  is_muted: Bool = false,
}

pub type Mixer {
  pub cue: Cue,
  rate: F64,
  reeds: Reeds,
  room: Room,
  shuffle: Shuffle,
  rails: Rails,
  bass: Bass,
  rails_volume: F64 = 0.0,
  volume: F64 = 0.0,
  block: List<F64> = [],
}

pub fn Mixer.new(rate: F64, cue: Cue) -> Mixer {
  Mixer {
    cue,
    rate,
    reeds: Reeds(rate),
    room: Room(rate),
    shuffle: Shuffle(rate),
    rails: Rails(rate),
    bass: Bass(rate),
  }
}

// The samples alternate between left and right.
pub fn Mixer.fill(edit self, edit output: [F32]) {
  // The reeds play the cue's harmonica as the cue says, and a note that starts from silence has its
  // breath and its whole bend at once.
  claim @cue == old @cue and @reeds.follows(@cue.harp, @cue.playing)
  claim if old @reeds.is_silent() { @reeds.has_caught_up(@cue.playing) }

  // Whatever was played before, a hole that begins to sound is neither flat nor sharp.
  claim @reeds.starts_in_tune(old @reeds, @cue.harp, @cue.playing)

  // The harm would be to hear a bend pass the lower reed that's on the chart.
  claim @reeds.stays_above_lower_reeds(@cue.harp)

  // A vibrato never goes sharp, or more than 30 cents flat. Unless it's asked for, it never touches
  // a steady note or a new one.
  claim @reeds.dips_at_most(@cue.harp, 30)
  claim if not @cue.playing.has_vibrato and old (@reeds.is_steady() or @reeds.is_silent()) {
    @reeds.is_steady() and @reeds.dips_at_most(@cue.harp, 0)
  }

  // A panic on the audio thread would end the sound until the page was reloaded.
  claim never panics

  if @block.size != output.size / 2 { @block = List.filled(output.size / 2, 0.0) }
  @block.fill(0.0)
  @reeds.fill(edit @block, @cue.harp, @cue.playing)
  @keep_time()

  for i, reeds in @block {
    @volume = faded(@volume, not @cue.is_muted, @rate)
    @rails_volume = faded(@rails_volume, @cue.has_rails, @rate)
    near = reeds + @rails_volume * @rails.next()
    (left, right) = @room.next(near)
    bass = @bass.next()
    output[2 * i] = F32(@volume * limited(near + left + bass))
    output[2 * i + 1] = F32(@volume * limited(near + right + 0.7 * bass))
  }
}

fn Mixer.keep_time(edit self) {
  place = @shuffle.advance(@block.size) else return
  @rails.play_at(place)
  if @cue.bass_key is some(root) { @bass.play_at(place, root) }
}

// A sound that's switched on or off fades for a moment, since a sudden change would click.
fn faded(volume: F64, is_on: Bool, rate: F64) -> F64 {
  (volume + (if is_on { 20.0 } else { -20.0 }) / rate).clamp(0.0, 1.0)
}

// This rounds off a peak that would otherwise clip, and leaves quieter sound nearly as it is.
fn limited(sample: F64) -> F64 {
  held = sample.clamp(-1.5, 1.5)
  held - held * held * held / 6.75
}
