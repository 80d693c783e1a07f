// The lesson in hand, how far through it the player is, and which lessons they've learned.
import storage
import ../rules/lessons { Lesson }
import ../rules/night
import ../rules/step { Exercise }
import ./panels
import ./undo

live saved = storage.slot("learned", List<Lesson>())

pub var lesson = next_to_learn() else Lesson.scale
var reached: Size = 0

pub live exercise = Exercise {
  steps: @lesson.steps(),
  reached: @reached,
  is_taught: panels.current == :learn,
}

pub live hours_passed = night.hours_passed(@saved.value)
pub live is_dawn = @hours_passed == night.hours_until_dawn

// The lesson to go on to, once this one has been played to its end.
pub live up_next = if @exercise.is_taught and @exercise.is_finished() {
  next_to_learn()
} else {
  none
}

pub fn is_learned(lesson: Lesson) -> Bool { @saved.value.has(lesson) }

fn next_to_learn() -> Lesson? { Lesson.all.first_where(it => not is_learned(it)) }

pub fn choose(lesson: Lesson) { @lesson = lesson }

pub fn go_to(place: Size) {
  @reached = place
  if @exercise.is_finished() { learn(@lesson) }
}

pub action forget_lessons() {
  overlap if running

  forgotten = @saved.change(it => replace(edit it, []))
  if await undo.offer("The lessons have started over.") {
    for earlier in forgotten { learn(earlier) }
  }
}

fn learn(lesson: Lesson) {
  @saved.change(it => if not it.has(lesson) { it.push(lesson) })
}
