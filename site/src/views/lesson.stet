// The lesson in hand, and the list of them all.
import icons { Icon }
import ../rules/lessons { Lesson }
import ../rules/night
import ../rules/step { Step }
import ../state/course
import ../state/panels
import ../state/practice
import ../state/recorder
import ../state/show_me
import ../state/workbench

pub view CurrentLesson() {
  <Card title={course.lesson.title}><p>{lessons.advice(course.lesson)}</p></Card>
}

// The steps that are being taught, whether a lesson's or a riff's.
pub view Card(title: Str, children: view()) {
  <article>
    <h2>{title}</h2>
    children()
    <ol id="steps" class="riff" aria-label="Riff">
      for i, step in practice.steps key i { <RiffStep index={i} step={step}/> }
    </ol>
    <div class="row">
      if show_me.step_shown is none {
        <button on.click={show_me.start()}><Icon name={icons.play}/>"Show me"</button>
      } else {
        <button on.click={show_me.stop()}><Icon name={icons.square}/>"Stop"</button>
      }
      if practice.out_of_reach > 0 {
        <button class="primary" on.click={panels.open(:retune)}>"Retune a reed"</button>
      }
      if practice.has_begun {
        <button class="ghost" on.click={practice.start_over()}>"From the top"</button>
      }
    </div>
  </article>
}

view RiffStep(index: Int, step: Step) {
  way = step.way(workbench.tuned)

  <li
    class.bend={(way?.pull else 0) > 0}
    class.rest={step.is_rest()}
    class.played={
      (practice.has_begun and index < practice.steps_done) or index == show_me.step_shown
    }
    aria-current={if index == practice.steps_done { "step" } else { none }}
    data-breath={way?.breath?.name}
  >
    <b>"{step.tab(workbench.tuned)} "</b>
    <small>{step.target?.name() else "rest"}</small>
  </li>
}

pub view LessonList() {
  <p class="clock">
    <strong>"{night.clock(course.hours_passed)}. "</strong>
    if course.is_dawn {
      "The sun is up, and you can play. Turn on the bass, and make up your own. "
      <button class="link" on.click={practice.start_another_night()}>"Ride another night"</button>
    } else {
      "{(night.hours_until_dawn - course.hours_passed).with_noun("lesson")} until sunrise."
    }
  </p>
  <ol class="line" aria-label="Lessons">
    for lesson in Lesson.all {
      <li class.learned={course.is_learned(lesson)}>
        <button
          class="plain"
          aria-current={if lesson == course.lesson { "true" } else { none }}
          on.click={practice.begin_lesson(lesson)}
        >
          {lesson.title}
        </button>
        if course.is_learned(lesson) { <small>"learned"</small> }
      </li>
    }
  </ol>
}

// This goes beside the harmonica, where the player's eyes are.
pub view Prompt() {
  <p class="prompt">
    <span role="status">
      if practice.wanted is some(target) {
        "Next: "
        <b data-breath={practice.hint?.breath?.name}>{target.instruction(workbench.tuned)}</b>
      } else if practice.is_teaching {
        "You have it!"
      } else if recorder.is_recording {
        <b>"Recording"</b>
      }
    </span>
    if recorder.is_recording {
      <button class="primary small" on.click={recorder.stop()}>
        <Icon name={icons.square}/>"Stop"
      </button>
    }
    if course.up_next is some(next) {
      <button class="primary small" on.click={practice.begin_lesson(next)}>"Next lesson"</button>
    }
  </p>
}
