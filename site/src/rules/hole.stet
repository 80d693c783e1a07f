// One hole of a harmonica: its two reeds, and how far the higher one bends.
import ./notes { Note, semitone }

pub type Breath = blow | draw

pub fn Breath.opposite(self) -> Breath {
  if self == :blow { :draw } else { :blow }
}

// How far the player is trying to bend, in cents. A hole may give less.
pub type Pull = Int where 0 <= it <= 127 * semitone

// How far a vibrato has taken the pitch down, in cents.
pub const deepest_dip = 30
pub type Dip = Int where 0 <= it <= deepest_dip

// As on a real harmonica, a bend bottoms out a quarter tone above the lower reed.
const clearance = semitone / 2

pub data Hole { blow: Note, draw: Note }

pub fn Hole.reed(self, breath: Breath) -> Note {
  claim if breath == :blow { result == @blow } else { result == @draw }

  match breath {
    :blow => @blow
    :draw => @draw
  }
}

// The breath that sounds the higher reed. Reeds in unison count the draw as the higher.
pub fn Hole.higher_breath(self) -> Breath {
  claim @reed(result) >= @reed(result.opposite())

  if @blow > @draw { :blow } else { :draw }
}

// The notes that the chart lists as this hole's bends, from the shallowest to the deepest.
pub fn Hole.bends(self) -> List<Note> {
  claim every note in 0..=127 {
    result.has(note) == (@blow < note < @draw or @draw < note < @blow)
  }

  claim every i, note in result { note == max(@blow, @draw) - 1 - i }

  (low, high) = (min(@blow, @draw), max(@blow, @draw))
  List.filled_by(max(high - low - 1, 0), i => high - 1 - i)
}

// The pitch that the hole sounds, in cents.
pub fn Hole.pitch(self, breath: Breath, pull: Pull) -> Int {
  spec own = @reed(breath) * semitone
  spec other = @reed(breath.opposite()) * semitone

  // A bend never passes the lower reed, and never raises a note.
  claim min(@blow, @draw) * semitone <= result <= own

  // The lower reed doesn't bend, and the higher one follows the pull for as long as it has room.
  claim if own <= other { result == own } else { result == max(own - pull, other + 50) }

  @reed(breath) * semitone - @cents_bent(breath, pull)
}

// How much of a pull the reed has room for.
fn Hole.cents_bent(self, breath: Breath, pull: Pull) -> Int {
  gap = (@reed(breath) - @reed(breath.opposite())) * semitone
  min(pull, max(gap - clearance, 0))
}

// How far a bend and a vibrato together take a reed below its own note. The synthesizer goes by
// this.
pub fn Hole.cents_down(self, breath: Breath, pull: Pull, dip: Dip) -> Int {
  claim 100 * @reed(breath) - result == @dipped_pitch(breath, pull, dip)

  if @reed(breath) > @reed(breath.opposite()) { @cents_bent(breath, pull) + dip } else { 0 }
}

// The pitch that the hole sounds partway through a vibrato's pulse. Nothing may pass the lower
// reed, so that reed can't dip. The deepest bend still leaves room for the whole of one.
pub spec fn Hole.dipped_pitch(self, breath: Breath, pull: Pull, dip: Dip) -> Int {
  spec held = @pitch(breath, pull)

  // The higher reed has the whole dip, however far it's bent, and the lower one has none.
  claim result == (if @reed(breath) > @reed(breath.opposite()) { held - dip } else { held })

  // The harms would be to go sharp, to stray from the note, or to pass the lower reed.
  claim held - 30 <= result <= held and result >= 100 * min(@blow, @draw)

  max(@pitch(breath, pull) - dip, min(@blow, @draw) * semitone)
}

// The chart keeps its word: each bend that it lists can be played, exactly in tune.
pub proof fn listed_bends_can_be_played(hole: Hole) {
  claim every i, note in hole.bends() {
    hole.pitch(hole.higher_breath(), (i + 1) * semitone) == note * semitone
  }
}

// And it hides nothing: any note that a hole can be heard to play is a reed or a listed bend.
pub proof fn only_listed_notes_can_be_played(hole: Hole, breath: Breath, pull: Pull) {
  claim if notes.heard_as(hole.pitch(breath, pull)) is some(note) {
    note == hole.reed(breath) or hole.bends().has(note)
  }
}
