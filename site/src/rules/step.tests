import ../helpers { every_pair_of_reeds }
import ../plain
import ./chart { Rung }
import ./tunings { Tuning }

const blow_3 = Step { target: Target.written(Rung { hole: 3, breath: :blow, note: 67 }) }
const draw_2 = Step { target: Target.written(Rung { hole: 2, breath: :draw, note: 67 }) }
const bent_5 = Step { target: Target.written(Rung { hole: 5, breath: :draw, bend: 1, note: 77 }) }

test "a note stays where it was written, for as long as that gives the same note" {
  expect blow_3.tab(Harp {}) == "3" and blow_3.tab(Tuning.paddy.harp()) == "−2"
  expect bent_5.tab(Tuning.country.harp()) == "−5′" and bent_5.tab(Harp {}) == "−5"

  // Draw 5 is now the lower reed. Bending it still gives F, but that's no bend on its ladder.
  expect bent_5.tab(Harp { blow: [0, 0, 0, 0, 3, 0, 0, 0, 0, 0] }) == "−5"
}

test "on a hole whose reeds are in unison, the easiest way to their note is the draw" {
  unison = Harp { blow: [0, 0, 0, 2, 0, 0, 0, 0, 0, 0] }
  expect Step { target: Target.note(74) }.tab(unison) == "−4"

  // A note that was written on the blow stays there.
  blow_4 = Step { target: Target.written(Rung { hole: 4, breath: :blow, note: 74 }) }
  expect blow_4.tab(unison) == "4" and blow_4.tab(Harp {}) == "−4"
}

test "a demonstration keeps time, and breathes between two ways of writing one note" {
  steps = [draw_2, Step { ..blow_3, ticks: 2 }, Step { target: none, ticks: 6 }, blow_3]
  heard = demonstration(steps, Tuning.paddy.harp())
    .map(it => "{it.playing.breath?.name else "rest"} {it.length.ms()}")
  expect heard == ["draw 565", "rest 60", "draw 416", "rest 1250", "draw 625"]
}

test "a note that was written in one tuning is shown at its pitch in another, or else rests" {
  tunings = every_pair_of_reeds()
  (written_in, tuned) = (tunings[each(0, 8, 40, 72)], tunings[each(0..81)])
  rungs = List.filled_by(10, i => chart.ladder(written_in, i + 1)).flat_map(it => it)
  for gesture in demonstration(rungs.map(rung => Step { target: Target.written(rung) }), tuned) {
    if gesture.length == 60ms { continue }
    (note, playing) = (rungs[gesture.step else panic("it has a step")].note, gesture.playing)
    pitch = playing.breath.map(it => plain.pitch(tuned, playing.lips.first, it, playing.pull))
    expect playing.lips.width() == 1
    expect pitch == (if plain.reaches(tuned, note) { some(100 * note) } else { none })
  }
}
