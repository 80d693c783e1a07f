import ../helpers { every_pair_of_reeds }
import ../plain
import ./tunings { Tuning }

fn rewritten(tab: Str, tuned: Harp = Harp {}) -> Text { write(read(tab, tuned), tuned) }

fn names(steps: [Step]) -> Text { steps.map(step => step.target?.name() else "rest").join(" ") }

test "tab is read as holes, bends, chords, rests and lengths" {
  porch = `-2 -3' 4:2 -4’:1 -4 . 3 10" -123 8910`
  expect names(read(porch, Harp {})) == "G4 B♭4 C5 D♭5 D5 rest G4 B♭6 chord chord"
  expect rewritten(porch) == "−2 −3′ 4:2 −4′:1 −4 . 3 10′′ −123 8910"
  expect rewritten("\n 4:3\r\n\t.:99\u{a0}910  78910:1 ") == "4 .:99 910 78910:1"
}

test "every kind of mark bends" {
  expect rewritten("-3′ -3‘ -3\u{2033} -3“ -3” -3'\" -3’’’ −3↓2")
    == "−3′ −3′ −3′′ −3′′ −3′′ −3′′′ −3′′′ −3′′"
  wide = Harp { blow: [-4, 0, 0, 0, 0, 0, 0, 0, 0, 0] }
  expect rewritten(`-1↓5 -1""'`, tuned: wide) == "−1↓5 −1↓5"
  expect names(read("-1↓5", wide)) == "A3"
}

test "a note may be named, and keeps its name while it's out of reach" {
  expect rewritten("B♭5 Bb5:6 C♯5 C#5 G4 Cb5 B#4 A♭3 G#3 E7")
    == "B♭5 B♭5:6 −4′ −4′ −2 −3 4 A♭3 A♭3 E7"
}

test "the first step that's wrong is named, with why" {
  faults: List<(Str, Fault)> = [
    ("-13 11 12345 0 04 21 101 91011", :holes),
    ("-23' 12↓1", :bent_chord),
    ("6' -4'' -5' -10' 10''' -3↓4", :no_such_bend),
    ("5:0 5:100 5: 5:-1 5:+1 5:1:1 5:1.5 .:0 5:99999999999999999999 -4:2'", :length),
    ("C3 G3 F7 E#7 C0 B9", :out_of_range),
    ("? - +4 --4 4- 4x '4 -. .. :2 C H5 c5 C55 C5' -C5 B♭ ♭5 C♭♭5 -3↓ -3↓0 -3'↓1 ٤", :unknown),
  ]
  for (words, fault) in faults {
    for word in words.words() {
      expect read("4 {word} 11", Harp {}) fails Mistake.wrong_step(2, word, fault)
    }
  }

  expect names(read("4 -5'", Tuning.country.harp())) == "C5 F5"
}

test "a riff has 1 to 200 steps, not all rests" {
  expect read(" \n", Harp {}) fails Mistake.no_steps
  expect read(". .", Harp {}) fails Mistake.only_rests
  expect read(". ".repeat(199) + "4", Harp {}).size == 200
  expect read("4 ".repeat(201), Harp {}) fails Mistake.wrong_step(201, "4", :one_too_many)
  expect read("4 x " + "4 ".repeat(201), Harp {}) fails Mistake.wrong_step(2, "x", :unknown)
}

test "a bend is read exactly when it lies between the hole's reeds, below the one that's played" {
  tuned = every_pair_of_reeds()[each(0..81)]
  for number in 1..=10 {
    for (sign, breath, other) in [("", Breath.blow, Breath.draw), ("-", Breath.draw, Breath.blow)] {
      for bend in 0..14 {
        note = plain.reed(tuned, number, breath) - bend
        word = "{sign}{number}{"'".repeat(bend)}"
        if bend == 0 or note > plain.reed(tuned, number, other) {
          expect names(read(word, tuned)) == plain.name(note)
        } else {
          expect read(word, tuned) fails Mistake.wrong_step(1, word, :no_such_bend)
        }
      }
    }
  }
}

test "every rung, note, chord and length that's written for a tuning reads back the same in it" {
  tunings = every_pair_of_reeds()
  n = each(0..81)
  tuned = tunings[n]
  var targets: List<Target?> = [none]
  for note in 56..=100 { targets.push(Target.note(note)) }
  for first in 1..=10 {
    for rung in chart.ladder(tuned, first) + chart.ladder(tunings[(n + 10) % 81], first) {
      targets.push(Target.written(rung))
    }

    for last in first + 1..=min(first + 3, 10) {
      for breath in Breath.all {
        targets.push(Target.chord(Mouth { first, last }, breath, none))
      }
    }
  }

  for i, target in targets {
    step = Step { target, ticks: (i + n) % 99 + 1 }
    back = read(write([step, Step { target: Target.note(72) }], tuned), tuned)[0]
    expect names([back]) == names([step]) and back.ticks == step.ticks
    expect back.way(tuned) == step.way(tuned)
  }
}

test "any text is read or refused" (text: Text, tuned: Harp) {
  steps = read(text, tuned) catch mistake {
    expect not mistake.words().is_empty()
    return
  }

  expect names(read(write(steps, tuned), tuned)) == names(steps)
}
