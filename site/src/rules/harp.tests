fn row(harp: Harp, breath: Breath) -> Text {
  List.filled_by(10, i => notes.name(harp.note(Reed { hole: i + 1, breath }))).join(" ")
}

test "a new harmonica is in Richter tuning" {
  expect row(Harp {}, :blow) == "C4 E4 G4 C5 E5 G5 C6 E6 G6 C7"
  expect row(Harp {}, :draw) == "D4 G4 B4 D5 F5 A5 B5 D6 F6 A6"
}

test "it has the twelve bends that harmonica players know" {
  bends = List.filled_by(10, i => Harp {}.hole(i + 1).bends().map(n => notes.letter(n)).join(" "))
  expect bends == ["D♭", "F♯ F", "B♭ A A♭", "D♭", "", "A♭", "", "E♭", "F♯", "B B♭"]
}

test "a reed stops four semitones from where it began" {
  var harp = Harp {}
  reed = Reed { hole: 5, breath: :draw }
  for _ in 0..6 { harp.retune(reed, 1) }
  expect row(harp, :draw) == "D4 G4 B4 D5 A5 A5 B5 D6 F6 A6"
  expect not harp.can_retune(reed, 1) and harp.can_retune(reed, -1)
}
