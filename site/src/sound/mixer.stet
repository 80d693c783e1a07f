// Everything that's heard, mixed to stereo. This runs on the browser's audio thread.
import ../rules/harp { Harp }
import ../rules/playing { Playing }
import ./reeds { Reeds }
import ./room { Room }

// What the page wants to be heard. It sends a new one whenever any of it changes.
pub data Cue { harp: Harp, playing: Playing, is_muted: Bool = false }

pub type Mixer {
  pub cue: Cue,
  rate: F64,
  reeds: Reeds,
  room: Room,
  volume: F64 = 0.0,
  block: List<F64> = [],
}

pub fn Mixer.new(rate: F64, cue: Cue) -> Mixer {
  Mixer { cue, rate, reeds: Reeds(rate), room: Room(rate) }
}

// The samples alternate between left and right.
pub fn Mixer.fill(edit self, edit output: [F32]) {
  if @block.size != output.size / 2 { @block = List.filled(output.size / 2, 0.0) }
  @block.fill(0.0)
  @reeds.fill(edit @block, @cue.harp, @cue.playing)

  volume = if @cue.is_muted { 0.0 } else { 1.0 }
  for i, sample in @block {
    @volume += (volume - @volume) * 60.0 / @rate
    (left, right) = @room.next(sample)
    output[2 * i] = F32(@volume * limited(sample + left))
    output[2 * i + 1] = F32(@volume * limited(sample + right))
  }
}

// This rounds off a peak that would otherwise clip, and leaves quieter sound nearly as it is.
fn limited(sample: F64) -> F64 {
  held = sample.clamp(-1.5, 1.5)
  held - held * held * held / 6.75
}
