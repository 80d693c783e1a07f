fn pitches(mouth: Mouth, breath: Breath?, pull: Pull) -> List<Int> {
  tones(Harp {}, mouth, breath, pull).map(tone => tone.pitch)
}

test "a mouth of two holes leans to the nearer neighbor" {
  expect Mouth.around(340, 2) == Mouth { first: 3, last: 4 }
  expect Mouth.around(360, 2) == Mouth { first: 4, last: 5 }
}

test "a wide mouth keeps its width at either end" {
  expect Mouth.around(0, 4) == Mouth { first: 1, last: 4 }
  expect Mouth.around(999, 3) == Mouth { first: 8, last: 10 }
}

test "the low holes blow a C chord and draw a G chord" {
  low = Mouth { first: 1, last: 3 }
  expect pitches(low, :blow, 0) == [6000, 6400, 6700]
  expect pitches(low, :draw, 0) == [6200, 6700, 7100]
  expect pitches(low, none, 0).is_empty()
}

test "each hole of a chord bends only as far as its own reeds allow" {
  expect pitches(Mouth { first: 4, last: 7 }, :draw, 300) == [7250, 7650, 7950, 8300]
}
