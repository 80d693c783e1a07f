// Teaches a lesson or a riff, by asking for each step in turn and counting it when it's played.
import ../rules/hole { Breath }
import ../rules/lessons { Lesson }
import ../rules/target { shortest_note }
import ./course
import ./panels
import ./player
import ./rehearsal
import ./songbook
import ./workbench

// How many times the player has gone to the top of a lesson or a riff.
pub var attempts = 0

// The breath of the note that has just counted, while it would count again for the next step.
var counted_breath: Breath? = none

// Only this and `go_to` tell a riff from a lesson. Each keeps its place while the other is played.
live exercise = if panels.current == :songbook { rehearsal.exercise } else { course.exercise }

fn go_to(place: Size) {
  if panels.current == :songbook { rehearsal.go_to(place) } else { course.go_to(place) }
}

pub live steps = @exercise.steps
pub live steps_done = @exercise.steps_done()
pub live has_begun = @exercise.reached > 0
pub live is_teaching = @exercise.is_taught
pub live out_of_reach = @steps.count(it => it.is_out_of_reach(workbench.tuned))

// What the player is being asked for.
pub live wanted = if @is_teaching { @steps.get(@steps_done)?.target } else { none }
pub live hint = @wanted?.way(workbench.tuned)

live is_on_target = @wanted?.is_met_by(workbench.tuned, player.own) else false

pub fn begin_lesson(lesson: Lesson) {
  course.choose(lesson)
  start_over()
}

pub fn begin_riff(id: Str) {
  songbook.choose(id)
  start_over()
}

pub fn start_another_night() {
  course.forget_lessons()
  begin_lesson(:scale)
}

pub fn start_over() {
  @attempts += 1
  go_to(0)
}

task count_step {
  run while @is_on_target and @counted_breath is none
  restart on @steps, @steps_done

  await sleep(shortest_note)
  go_to(@steps_done + 1)
  @counted_breath = if @is_on_target { player.own.breath } else { none }
}

// A riff can ask for one note on the draw and then on the blow, with no silence between them.
task notice_new_breath {
  run while @counted_breath is some(breath) and (not @is_on_target or player.own.breath != breath)

  @counted_breath = none
}
