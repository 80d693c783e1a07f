// A riff as it's being typed.
import unicode
import ./harp { Harp }
import ./riff { Riff, Steps }
import ./tablature { Mistake }

// The riff that's being edited, as it was when it was opened, and the tuning that was then in use.
pub data Original { id: Text, riff: Riff, harp: Harp }

pub data Draft { name: Text = "", tab: Text = "", original: Original? = none }

pub fn Draft.of(original: Original) -> Draft {
  Draft { name: original.riff.name, tab: original.tab(), original }
}

fn Original.tab(self) -> Text { tablature.write(@riff.steps, @harp) }

pub fn Draft.title(self) -> Text? {
  name = unicode.trim(@name)
  if name.is_empty() { none } else { name }
}

// `stored` is the riff as it's saved now, which another tab may have edited or deleted. Tab that's
// untouched leaves its steps alone, so that a new name doesn't move a note off its own hole.
pub fn Draft.steps(self, in_use: Harp, stored: Riff?) -> Steps fails Mistake {
  original = @original else return tablature.read(@tab, in_use)
  if @tab == original.tab() { return stored?.steps else original.riff.steps }
  tablature.read(@tab, original.harp)
}

// The harm would be a riff that changes, or is refused, just for having been opened.
pub proof fn untouched_tab_changes_nothing(
  original: Original,
  name: Text,
  in_use: Harp,
  stored: Riff?,
) {
  spec renamed = Draft { ..Draft.of(original), name }
  claim renamed.steps(in_use, stored) returns steps and steps == (stored else original.riff).steps
}

pub proof fn retuning_changes_no_edit(draft: Draft, before: Harp, after: Harp, stored: Riff?) {
  require draft.original is not none

  claim if draft.steps(before, stored) returns steps {
    draft.steps(after, stored) returns again and again == steps
  }
}
