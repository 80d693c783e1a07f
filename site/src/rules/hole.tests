const third = Hole { blow: 67, draw: 71 }
const tenth = Hole { blow: 96, draw: 93 }

test "the bends are the semitones between the reeds, whichever reed is higher" {
  expect third.bends() == [70, 69, 68]
  expect tenth.bends() == [95, 94]
}

test "reeds that are a semitone apart, or in unison, have no bends" {
  expect Hole { blow: 76, draw: 77 }.bends().is_empty()
  expect Hole { blow: 76, draw: 76 }.bends().is_empty()
}

test "the higher reed bends, and stops short of the lower one" {
  expect third.pitch(:draw, 0) == 7100
  expect third.pitch(:draw, 130) == 6970
  expect third.pitch(:draw, 2400) == 6750
  expect tenth.pitch(:blow, 2400) == 9350
}

test "the lower reed doesn't bend, and nor do reeds in unison" {
  expect third.pitch(:blow, 200) == 6700
  expect tenth.pitch(:draw, 200) == 9300
  expect Hole { blow: 76, draw: 76 }.pitch(:draw, 200) == 7600
}
