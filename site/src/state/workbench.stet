// The harmonica as the player has tuned it, and the key of their blues. Both are kept between
// visits.
import storage
import widgets/toasts
import ../rules/blues { Root }
import ../rules/harp { Harp, Reed, Shift }
import ../rules/tunings { Tuning }

live saved = storage.slot("harp", Harp {})
live saved_root = storage.slot("root", blues.cross_harp)

pub live tuned = @saved.value
pub live tuning = Tuning.of(@tuned)
pub live root = @saved_root.value

pub fn set_root(root: Root) { @saved_root.set(root) }

pub fn retune(reed: Reed, semitones: Shift) { @saved.change(it => it.retune(reed, semitones)) }

// A tuning of the player's own isn't in the list, so they get a chance to have it back.
pub action choose(tuning: Tuning) {
  overlap if running

  before = @tuned
  @saved.set(tuning.harp())
  if Tuning.of(before) is not none { return }
  if await toasts.show_with_button("Your own tuning was replaced.", "Undo") { @saved.set(before) }
}
