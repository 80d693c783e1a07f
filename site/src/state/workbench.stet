// The harmonica as the player has tuned it, and the key of their blues. Both are kept between
// visits.
import storage
import widgets/toasts
import ../rules/blues { Root }
import ../rules/harp { Harp, Reed, Shift }
import ../rules/tunings { Tuning }

live saved = storage.slot("harp", Harp {})
live saved_root = storage.slot("root", blues.cross_harp)

pub live tuned = @saved.value
pub live tuning = Tuning.of(@tuned)
pub live root = @saved_root.value

pub fn set_root(root: Root) { @saved_root.set(root) }

pub fn retune(reed: Reed, semitones: Shift) { @saved.change(it => it.retune(reed, semitones)) }

// A tuning of the player's own isn't in the list, so they get a chance to have it back. That goes
// for one that an Undo replaces, too.
pub action choose(tuning: Tuning) {
  overlap if running

  var wanted = tuning.harp()
  loop {
    before = swap_in(wanted)
    if before == wanted or Tuning.of(before) is not none { return }
    if not await toasts.show_with_button("Your own tuning was replaced.", "Undo") { return }
    wanted = before
  }
}

// Gives the newest saved tuning, which may be another tab's that this one hasn't heard of.
fn swap_in(wanted: Harp) -> Harp { @saved.change(it => replace(edit it, copy wanted)) }
