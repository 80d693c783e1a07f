// The tuning that's in use, and the player's own, which is kept while a named one is being played.
import format { Flat }
import json { Json }
import ./harp { Harp, Reed, Shift }
import ./tunings { Tuning }

// It's saved as a Harp with one more field, so a Harp that was saved by itself can be read as one.
pub type Bench { in_use: Flat<Harp>, set_aside: Harp? = none }
pub Bench is Json

// Choosing none of the named tunings chooses the player's own.
pub type Change = retune(Reed, Shift) | choose(Tuning?) | restore(Harp)

pub fn Bench.new() -> Bench {
  claim result.tuned() == Harp {} and result.own() is none

  Bench { in_use: Flat(Harp {}) }
}

pub fn Bench.tuned(self) -> Harp { @in_use.value }

// The latest tuning that was none of the named ones, if there has been one.
pub fn Bench.own(self) -> Harp? {
  claim if result is some(own) { not is_named(own) }
  claim if not is_named(@tuned()) { result == @tuned() }

  if not is_named(@tuned()) { return @tuned() }
  kept = try @set_aside
  if is_named(kept) { none } else { kept }
}

fn is_named(tuned: Harp) -> Bool {
  claim result == any tuning: Tuning { tuning.harp() == tuned }

  Tuning.of(tuned) is not none
}

// Gives the tuning of the player's own that this has replaced, so that they can have it back.
pub fn Bench.apply(edit self, change: Change) -> Harp? {
  spec was = old @tuned()
  spec was_own = old @own()
  claim match change {
    :retune(reed, semitones) => every other: Reed {
      @tuned().note(other)
        == was.note(other)
          + (if other == reed and was.can_retune(reed, semitones) { semitones } else { 0 })
    }
    :choose(some(tuning)) => @tuned() == tuning.harp()
    :choose(none) => @tuned() == (was_own else was)
    :restore(earlier) => @tuned() == earlier
  }

  claim @own() == (if is_named(@tuned()) { was_own } else { some(@tuned()) })

  // The harm would be to lose a tuning. It's kept or handed back, unless it's the one being
  // retuned.
  spec is_being_retuned = change is :retune(_, _) and was_own == was
  claim @own() == was_own or result == was_own or is_being_retuned

  // There's no Undo for a change that loses nothing.
  claim if result is not none {
    result == was_own and @own() != was_own and not is_being_retuned
  }

  claim if change is :choose(_) { @own() == was_own }

  before = @own()
  changes_in_place = change is :retune(_, _) and before == @tuned()
  var tuned = @tuned()
  match change {
    :retune(reed, semitones) => tuned.retune(reed, semitones)
    :choose(tuning) => tuned = tuning?.harp() else before else tuned
    :restore(earlier) => tuned = earlier
  }

  self = Bench { in_use: Flat(tuned), set_aside: if is_named(tuned) { before } else { none } }
  if changes_in_place or @own() == before { none } else { before }
}

// What's saved is read back as it was, and so is a tuning from before the player's own was kept.
test "a bench is kept between visits" (tuned: Harp, changes: List<Change>) {
  var bench = json.decode<Bench>(json.encode(tuned))
  expect bench.tuned() == tuned and bench.own() == (if is_named(tuned) { none } else { tuned })
  for change in changes {
    _ = bench.apply(change)
    expect json.decode<Bench>(json.encode(bench)) == bench
    expect json.decode<Harp>(json.encode(bench)) == bench.tuned()
  }
}
