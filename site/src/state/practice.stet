// Which lesson the player is on, how far through it they are, and which ones they've learned.
import storage
import widgets/toasts
import ../rules/lessons { Lesson }
import ../rules/night
import ../rules/step
import ./player
import ./workbench

// A note has to last this long to count, so that sliding past it doesn't.
const shortest_note = 60ms

pub table Panel | title: Str {
  learn         | "Learn"
  retune        | "Retune"
  songbook      | "Songbook"
  help          | "How to play"
}

live saved = storage.slot("learned", List<Lesson>())

pub var panel = Panel.learn
pub var lesson = next_to_learn() else Lesson.scale
pub var steps_done = 0

// This is true while the note that has just counted would count again for the next step.
var needs_new_breath = false

pub live hours_passed = night.hours_passed(@saved.value)
pub live is_dawn = @hours_passed == night.hours_until_dawn
pub live steps = @lesson.steps()
pub live is_finished = @steps_done == @steps.size

// What the player is being asked for. The other panels leave them to play as they like.
pub live wanted = if @panel == :learn { @steps.get(@steps_done)?.target } else { none }
pub live hint = @wanted?.way(workbench.tuned)

live is_on_target = @wanted?.is_met_by(workbench.tuned, player.own) else false

pub fn is_learned(lesson: Lesson) -> Bool { @saved.value.has(lesson) }

pub fn next_to_learn() -> Lesson? { Lesson.all.first_where(it => not is_learned(it)) }

pub fn open(panel: Panel) {
  player.perform.stop()
  @panel = panel
}

pub fn begin(lesson: Lesson) {
  open(:learn)
  @lesson = lesson
  @steps_done = 0
}

pub action start_another_night() {
  overlap if running

  forgotten = @saved.change(it => replace(edit it, []))
  begin(:scale)
  if await toasts.show_with_button("The lessons have started over.", "Undo") {
    for earlier in forgotten { learn(earlier) }
  }
}

pub fn demonstrate() { player.perform(step.demonstration(@steps, workbench.tuned)) }

task count_step {
  run while @is_on_target and not @needs_new_breath
  restart on @lesson, @steps_done

  await sleep(shortest_note)
  @steps_done += 1
  @needs_new_breath = @is_on_target
  if @is_finished { learn(@lesson) }
}

task notice_new_breath {
  run while @needs_new_breath and not @is_on_target

  @needs_new_breath = false
}

fn learn(lesson: Lesson) {
  @saved.change(it => if not it.has(lesson) { it.push(lesson) })
}
