// The five things that a player holds down, by a key or by a pad on the screen.
import ./hole { Breath }

// They lie under the left hand, with the breath on the two quickest fingers.
pub table Control | label: Str | letter: Str | hint: Str {
  cup             | "Cup"      | "A"         | "close your hands"
  bend            | "Bend"     | "S"         | "a semitone down"
  draw            | "Draw"     | "D"         | "breathe in"
  blow            | "Blow"     | "F"         | "breathe out"
  vibrato         | "Vibrato"  | "V"         | "make it throb"
}

// Keys go by their place on the keyboard, so that they stay together in any layout.
pub fn Control.for_key(code: Str) -> Control? {
  Control.all.first_where(control => code == "Key{control.letter}")
}

pub fn Control.breath(self) -> Breath? {
  match self {
    :blow => Breath.blow
    :draw => Breath.draw
    :cup | :bend | :vibrato => none
  }
}

pub type Holder = key | pointer(id: Int)

data Hold { control: Control, holder: Holder }

// The holds are in the order in which they began.
pub type Held { holds: List<Hold> = [] }

pub fn Held.new() -> Held {
  claim result.holds.is_empty()

  Held {}
}

pub fn Held.press(edit self, control: Control, holder: Holder) {
  spec hold_is_new = not old @holds.has(Hold { control, holder })
  claim @has(control)

  // It adds that hold and no other, so its release ends it, and whatever else is down stays down.
  claim every other: Hold {
    @holds.has(other) == (old @holds.has(other) or other == Hold { control, holder })
  }

  // The later breath wins, but a key that repeats doesn't count as later.
  claim if hold_is_new and control == :blow { @breath() == Breath.blow }
  claim if hold_is_new and control == :draw { @breath() == Breath.draw }
  claim if not hold_is_new or control is :cup | :bend | :vibrato { @breath() == old @breath() }

  hold = Hold { control, holder }
  if not @holds.has(hold) { @holds.push(hold) }
}

pub fn Held.release(edit self, control: Control, holder: Holder) {
  // It lets go of that hold and no other.
  claim every hold: Hold {
    @holds.has(hold) == (old @holds.has(hold) and hold != Hold { control, holder })
  }

  @holds.retain(hold => hold != Hold { control, holder })
}

pub fn Held.has(self, control: Control) -> Bool { @holds.any(hold => hold.control == control) }

// Nobody can blow and draw at once, so the later of the two wins for as long as it's held.
pub fn Held.breath(self) -> Breath? {
  // The harm would be a note that drones on with no key down, or none while one is.
  claim (result is none) == not (@has(:blow) or @has(:draw))
  claim if result == Breath.blow { @has(:blow) }
  claim if result == Breath.draw { @has(:draw) }

  @holds.filter_map(hold => hold.control.breath()).last()
}

test "the later breath wins, and the earlier one comes back when it's let go" {
  var held = Held()
  held.press(:blow, :key)
  held.press(:draw, :key)
  held.press(:cup, :key)
  held.press(:blow, :key)
  expect held.breath() == Breath.draw
  held.release(:draw, :key)
  expect held.breath() == Breath.blow
  held.release(:blow, :key)
  expect held.breath() is none and held.has(:cup)
}

test "a control that's held twice stays down until both let go" {
  var held = Held()
  held.press(:cup, :key)
  held.press(:cup, :pointer(7))
  held.release(:cup, :key)
  expect held.has(:cup)
}
