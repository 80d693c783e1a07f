// Reading and writing a riff as harmonica tab, such as "−2 −3′ 4:2 . −123 B♭5".
import unicode
import ./beat { ticks_a_beat }
import ./chart
import ./harp { Harp, hole_count }
import ./hole { Breath }
import ./mouth { Mouth, max_width }
import ./riff { Steps, max_steps }
import ./step { Step, Ticks }
import ./target { Target }

// No retuning reaches below A♭3 or above E7.
const lowest = 56
const highest = 100

// What can be wrong with one step.
pub table Fault | reason: Str {
  unknown       | "Write a hole such as −4′, a chord such as 123, a note such as B♭5, or a dot for a rest."
  holes         | "The holes are 1 to 10, and a chord is two to four adjacent ones, written upward."
  bent_chord    | "A chord can’t have a bend."
  no_such_bend  | "That bend isn’t on that hole’s ladder, for that breath."
  out_of_range  | "A named note has to be from A♭3 to E7."
  length        | "A length is from 1 to 99 thirds of a beat."
  one_too_many  | "A riff has 200 steps at most."
}

// Steps are numbered from 1.
pub type Mistake = no_steps | only_rests | wrong_step(number: Int, word: Text, fault: Fault)

pub fn Mistake.words(self) -> Text {
  match self {
    :no_steps => "Write at least one step."
    :only_rests => "A riff can’t be all rests."
    :wrong_step(number, word, fault) => "Step {number} ({word}) is wrong. {fault.reason}"
  }
}

// Whether a bend is on its hole's ladder, a name is from A♭3 to E7, and a chord has several holes.
spec fn is_allowed(target: Target, harp: Harp) -> Bool {
  match target {
    :written(rung) => chart.ladder(harp, rung.hole).has(rung)
    :note(note) => 56 <= note <= 100
    :chord(lips, _, is_cupped) => lips.first < lips.last and is_cupped is none
  }
}

pub fn read(tab: Str, harp: Harp) -> Steps fails Mistake {
  claim if succeeds {
    every step in result {
      if step.target is some(target) { is_allowed(target, harp) }
    }
  }

  var steps = List<Step>()
  for i, word in unicode.words(tab) {
    if i == max_steps { fail Mistake.wrong_step(i + 1, word, :one_too_many) }
    step = read_step(word, harp) catch fault { fail Mistake.wrong_step(i + 1, word, fault) }
    steps.push(step)
  }

  if steps.is_empty() { fail Mistake.no_steps }
  Steps.of(steps) else fail Mistake.only_rests
}

fn read_step(word: Str, harp: Harp) -> Step fails Fault {
  (sound, length) = word.cut(':')
  target = if sound == "." { none } else { some(read_target(sound, harp)) }
  digits = length else return Step { target }
  ticks = digits.parse_digits(10) else fail Fault.length
  Step { target, ticks: Ticks.of(ticks) else fail Fault.length }
}

fn read_target(sound: Str, harp: Harp) -> Target fails Fault {
  claim if succeeds { is_allowed(result, harp) }

  if read_name(sound) is some(note) {
    if not (lowest <= note <= highest) { fail Fault.out_of_range }
    return :note(note)
  }

  drawn = sound.strip_prefix("-") else sound.strip_prefix("−")
  breath = if drawn is none { Breath.blow } else { Breath.draw }
  (digits, marks) = unicode.split_prefix_where(drawn else sound, c => c is '0'..='9')
  if digits.is_empty() { fail Fault.unknown }
  bend = read_bend(marks) else fail Fault.unknown
  lips = read_holes(digits) else fail Fault.holes
  if lips.width() > 1 {
    if bend > 0 { fail Fault.bent_chord }
    return :chord(lips, breath, none)
  }

  rung = chart.ladder(harp, lips.first).first_where(it => it.breath == breath and it.bend == bend)
  :written(rung else fail Fault.no_such_bend)
}

// The MIDI number of a name such as "B♭5".
fn read_name(name: Str) -> Int? {
  [letter, .., octave] = name.bytes else return none
  natural = try "C D EF G A B".find(letter)
  if not octave.is_digit() { return none }
  accidental = match name[1..name.size - 1] {
    "" => 0
    "♭" | "b" => -1
    "♯" | "#" => 1
    else => return none
  }

  12 * (Int(octave - '0') + 1) + natural + accidental
}

// In semitones.
fn read_bend(marks: Str) -> Int? {
  if marks.strip_prefix("↓") is some(digits) {
    semitones = try digits.parse_digits(10)
    return if semitones > 0 { semitones } else { none }
  }

  var semitones = 0
  for mark in marks.chars {
    semitones += match mark {
      '\'' | '′' | '‘' | '’' => 1
      '"' | '\u{2033}' | '“' | '”' => 2
      else => return none
    }
  }

  semitones
}

// Hole 10 has two digits, so it's simplest to try each mouth.
fn read_holes(digits: Str) -> Mouth? {
  for first in 1..=hole_count {
    for last in first..=min(first + max_width - 1, hole_count) {
      if Mouth { first, last }.digits() == digits { return Mouth { first, last } }
    }
  }

  none
}

pub fn write(steps: [Step], harp: Harp) -> Text {
  steps.map(step => write_step(step, harp)).join(" ")
}

fn write_step(step: Step, harp: Harp) -> Text {
  sound = if step.is_out_of_reach(harp) and step.target is some(target) {
    target.name()
  } else {
    step.tab(harp)
  }

  if step.ticks == ticks_a_beat { sound } else { "{sound}:{step.ticks}" }
}
