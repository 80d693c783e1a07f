import ./mouth { Mouth }
import ./tablature

fn sound_of(first: Int, last: Int, pull: Int) -> Text {
  playing = Playing { lips: Mouth { first, last }, breath: :draw, pull, is_cupped: true }
  match Sound.of(Harp {}, playing) {
    :steady(target) => "{target.tab(Harp {})} {target.name()}"
    :slide => "slide"
    :silence => "silence"
  }
}

test "a note is heard within 30 cents, and a chord however it's bent" {
  expect [30, 31, 69, 70, 130, 131].map(pull => sound_of(4, 4, pull))
    == ["−4 D5", "slide", "slide", "−4′ D♭5", "−4′ D♭5", "slide"]
  expect sound_of(7, 7, 200) == "−7 B5" and sound_of(1, 3, 50) == "−123 chord"
}

// Blow 4 for one time, silence for another, and then draw 4 for a beat.
fn recorded(note_ms: Int, rest_ms: Int) -> Text {
  var it = Take()
  it.fall_silent(0)
  it.begin(:note(72), 1000)
  it.fall_silent(1000 + note_ms)
  it.begin(:note(74), 1000 + note_ms + rest_ms)
  steps = it.finish(1625 + note_ms + rest_ms) else return ""
  tablature.write(steps, Harp {})
}

test recorded {
  60, 104         => "4:1 −4"
  312, 105        => "4:1 .:1 −4"
  313, 312        => "4:2 .:1 −4"
  20_520, 20_521  => "4:98 .:99 −4"
  30_000, 900_000 => "4:99 .:99 −4"
}

test "a take is full once its 200th step has ended, and rests count as steps" {
  has_rests = each(false, true)
  var it = Take()
  for i in 0..(if has_rests { 100 } else { 200 }) {
    it.begin(:note(72), 1250 * i)
    if has_rests { it.fall_silent(1250 * i + 625) }
    expect not it.is_full()
  }

  it.begin(:note(74), if has_rests { 125_000 } else { 250_000 })
  expect it.is_full()
  expect tablature.write(it.finish(999_999) else [], Harp {}) + " "
    == (if has_rests { "4 . ".repeat(100) } else { "4:6 ".repeat(200) })
}

test "a take gets the lowest number that's free" {
  steps = tablature.read("4", Harp {})
  riffs =
    ["Take 4", "Take 1", "Take 02", "Take 1", "Take 3"].map(name => Riff { name, steps, made: 0 })
  expect free_name([]) == "Take 1" and free_name(riffs) == "Take 2"
}
