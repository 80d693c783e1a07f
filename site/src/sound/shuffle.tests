import ../rules/harp { Harp }
import ../rules/step
import ../rules/tablature

test "a riff's 60 ticks last 12.5 seconds, in which the bass plays five bars, at any sample rate" {
  gestures = step.demonstration(tablature.read("-4:60", Harp {}), Harp {})
  expect gestures.map(it => it.length) == [12_500ms]

  rate = each(8000, 44_100, 48_000, 96_000)
  var shuffle = Shuffle(F64(rate)), samples = 0
  while shuffle.advance(128) != 5 * ticks_a_bar { samples += 128 }

  expect samples <= rate * gestures[0].length.ms() / 1000 < samples + 128
}
