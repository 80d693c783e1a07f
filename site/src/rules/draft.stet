// A riff as it's being typed.
import unicode
import ./harp { Harp }
import ./riff { Steps }
import ./tablature { Mistake }

pub data Draft { name: Text = "", tab: Text = "" }

pub fn Draft.title(self) -> Text? {
  name = unicode.trim(@name)
  if name.is_empty() { none } else { name }
}

pub fn Draft.steps(self, in_use: Harp) -> Steps fails Mistake { tablature.read(@tab, in_use) }
