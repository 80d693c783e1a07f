fn at(across: F64, y: Int) -> Pose { Pose.at(Harp {}, across, y) }

test "the mouth widens by a hole for each band of the cover" {
  expect [-40, 0, 23, 24, 48, 71, 72, 300].map(y => at(0.5, y).width) == [4, 4, 4, 3, 2, 2, 1, 1]
}

test "a drag off either end leaves the mouth on the last hole" {
  expect at(-0.3, 100).mouth() == Mouth { first: 1, last: 1 }
  expect at(1.3, 100).mouth() == Mouth { first: 10, last: 10 }
}

test "the pull rests in the middle of each rung, and slides between them" {
  expect [0, 100, 169, 176, 186, 196, 203, 210, 237].map(y => at(0.5, y).pull)
    == [0, 0, 0, 0, 50, 100, 100, 100, 200]
}

test "a surface with no width leaves the mouth on the harmonica" {
  expect at(0.0 / 0.0, 100).mouth() == Mouth { first: 1, last: 1 }
  expect at(1.0 / 0.0, 100).mouth() == Mouth { first: 10, last: 10 }
}
