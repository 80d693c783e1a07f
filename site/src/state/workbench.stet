// The harmonica as the player has tuned it, and the key of their blues. Both are kept between
// visits.
import storage
import ../rules/bench { Bench, Change }
import ../rules/blues { Root }
import ../rules/harp { Harp }
import ../rules/tunings { Tuning }
import ./undo

live saved = storage.slot("harp", Bench())
live saved_root = storage.slot("root", blues.cross_harp)

pub live tuned = @saved.value.tuned()
pub live has_own = @saved.value.own() is not none
pub live tuning = Tuning.of(@tuned)
pub live root = @saved_root.value

pub fn set_root(root: Root) { @saved_root.set(root) }

// A change that replaces the player's own tuning offers an Undo, which is itself such a change.
pub action make(change: Change) {
  overlap if running

  var next = change
  while save(next) is some(replaced) {
    if not await undo.offer("Your own tuning was replaced.") { return }
    next = :restore(replaced)
  }
}

// This changes the newest saved tuning, which may be another tab's that this one hasn't heard of.
fn save(change: Change) -> Harp? { @saved.change(it => it.apply(change)) }
