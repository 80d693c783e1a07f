import ./notes

fn spelled(tuning: Tuning) -> Text {
  holes = List.filled_by(10, i => tuning.harp().hole(i + 1))
  blows = holes.map(hole => notes.letter(hole.blow)).join(" ")
  draws = holes.map(hole => notes.letter(hole.draw)).join(" ")
  "{blows} / {draws}"
}

test "each tuning has the notes that it's known by" {
  expect spelled(:paddy) == "C E A C E G C E G C / D G B D F A B D F A"
  expect spelled(:country) == "C E G C E G C E G C / D G B D F♯ A B D F A"
  expect spelled(:natural_minor) == "C E♭ G C E♭ G C E♭ G C / D G B♭ D F A B♭ D F A"
  expect spelled(:power_bender) == "C E G C D F A C E A / D G B D E G B D G C"
}

test "each tuning is recognized as itself" {
  for tuning in Tuning.all { expect Tuning.of(tuning.harp()) == tuning }
}
