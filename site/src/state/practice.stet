// Which lesson or riff the player is on, how far through it they are, and which lessons they've
// learned.
import storage
import ../rules/hole { Breath }
import ../rules/lessons { Lesson }
import ../rules/night
import ../rules/step { Step }
import ../rules/target { shortest_note }
import ./editor
import ./panels
import ./player
import ./recorder
import ./songbook
import ./undo
import ./workbench

live saved = storage.slot("learned", List<Lesson>())

pub var lesson = next_to_learn() else Lesson.scale

// The lesson and the riff each keep their place while the other is being played.
var lesson_place: Size = 0
var riff_place: Size = 0

// How many times the player has gone to the top of a lesson or a riff.
pub var attempts = 0

// The breath of the note that has just counted, while it would count again for the next step.
var counted_breath: Breath? = none

pub live hours_passed = night.hours_passed(@saved.value)
pub live is_dawn = @hours_passed == night.hours_until_dawn

live riff_steps: List<Step> = songbook.chosen?.steps else []
live is_on_riff = panels.current == :songbook
live place = if @is_on_riff { @riff_place } else { @lesson_place }
pub live steps = if @is_on_riff { @riff_steps } else { @lesson.steps() }
pub live steps_done = step.next_due(@steps, @place)
pub live out_of_reach = @steps.count(it => it.is_out_of_reach(workbench.tuned))
pub live has_begun = @place > 0
pub live is_finished = @steps_done == @steps.size

// The rest of the time, the player is left to play as they like.
pub live is_teaching = panels.current == :learn
  or (@is_on_riff
    and songbook.chosen is not none
    and editor.typed is none
    and not recorder.is_recording)

// What the player is being asked for.
pub live wanted = if @is_teaching { @steps.get(@steps_done)?.target } else { none }
pub live hint = @wanted?.way(workbench.tuned)

live is_on_target = @wanted?.is_met_by(workbench.tuned, player.own) else false

pub fn is_learned(lesson: Lesson) -> Bool { @saved.value.has(lesson) }

pub fn next_to_learn() -> Lesson? { Lesson.all.first_where(it => not is_learned(it)) }

pub fn begin(lesson: Lesson) {
  @lesson = lesson
  start_over()
}

pub fn begin_riff(id: Str) {
  songbook.choose(id)
  start_over()
}

pub fn start_over() {
  @attempts += 1
  go_to(0)
}

fn go_to(place: Size) {
  if @is_on_riff { @riff_place = place } else { @lesson_place = place }
}

// A riff may also be changed or deleted in another tab.
task start_changed_riff_over {
  restart on songbook.chosen_id, @riff_steps

  @riff_place = 0
}

pub action start_another_night() {
  overlap if running

  forgotten = @saved.change(it => replace(edit it, []))
  begin(:scale)
  if await undo.offer("The lessons have started over.") {
    for earlier in forgotten { learn(earlier) }
  }
}

task count_step {
  run while @is_on_target and @counted_breath is none
  restart on @steps, @steps_done

  await sleep(shortest_note)
  go_to(@steps_done + 1)
  @counted_breath = if @is_on_target { player.own.breath } else { none }
  if @is_finished and not @is_on_riff { learn(@lesson) }
}

// A riff can ask for one note on the draw and then on the blow, with no silence between them.
task notice_new_breath {
  run while @counted_breath is some(breath) and (not @is_on_target or player.own.breath != breath)

  @counted_breath = none
}

fn learn(lesson: Lesson) {
  @saved.change(it => if not it.has(lesson) { it.push(lesson) })
}
