import ./harp { Harp }
import ./playing { Playing }
import ./step { demonstration }

fn tabs(lesson: Lesson, tuned: Harp = Harp {}) -> Text {
  lesson.steps().map(step => step.tab(tuned)).join(" ")
}

const wider_sixth = Harp { draw: [0, 0, 0, 0, 0, 2, 0, 0, 0, 0] }

test "the riffs are played as harmonica books write them" {
  expect tabs(:scale) == "4 −4 5 −5 6 −6 −7 7"
  expect tabs(:chug) == "−123 −123 123 123 −123 −123 123 123"
  expect tabs(:going_home) == "5 6 6 5 −4 4 −4 5 6 5 −4"
  expect tabs(:whistle) == "−34 −34 −34 −34 −34 −34"
  expect tabs(:first_bend) == "−4 −4′ −4 −4′ 4 −3 −2"
  expect tabs(:blues_scale) == "−2 −3′ 4 −4′ −4 −5 6"
  expect tabs(:sunrise) == "10 10′′ 9 −9 −8 6 −5 −4 −4′ 4 −3′ −2"
}

test "the missing note is found by retuning as its lesson says, which spoils no other lesson" {
  expect tabs(:missing_note) == "−4 −5 6 ? 6 −5 6"
  expect tabs(:missing_note, tuned: wider_sixth) == "−4 −5 6 −6′ 6 −5 6"
  for lesson in Lesson.all { expect not tabs(lesson, tuned: wider_sixth).contains("?") }
}

test "a note counts on any hole that has it, but not as part of a chord" {
  on = Playing { lips: Mouth { first: 3, last: 3 }, breath: :blow }
  expect Target.note(67).is_met_by(Harp {}, on)
  expect not Target.note(67).is_met_by(Harp {}, Playing { ..on, lips: Mouth { first: 3, last: 4 } })
  expect not Target.note(67).is_met_by(Harp {}, Playing { ..on, breath: none })
}

test "a demonstration breathes between repeated notes, and rests for one that's out of reach" {
  breaths =
    demonstration(Lesson.going_home.steps(), Harp {}).map(it => it.playing.breath?.name else "rest")
  expect breaths[..6].join(" ") == "blow blow rest blow blow draw"
  expect demonstration(Lesson.missing_note.steps(), Harp {})[3].playing.breath is none
}

test "each kind of target is put into words" {
  expect Target.note(69).instruction(Harp {}) == "draw 3, bent 2 semitones"
  expect Target.note(82).instruction(Harp {}) == "retune to reach B♭5"
  expect Lesson.whistle.steps()[0].target?.instruction(Harp {}) == "draw 3–4, cupped"
  expect Lesson.chug.steps()[2].target?.instruction(Harp {}) == "blow 1–3"
}
