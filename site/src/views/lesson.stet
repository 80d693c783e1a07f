// The lesson in hand, and the list of them all.
import ../rules/lessons { Lesson }
import ../rules/night
import ../state/course
import ../state/practice
import ./card { Card }

pub view CurrentLesson() {
  <Card title={course.lesson.title}><p>{lessons.advice(course.lesson)}</p></Card>
}

pub view LessonList() {
  <p class="clock">
    <strong>"{night.clock(course.hours_passed)}. "</strong>
    if course.is_dawn {
      "The sun is up, and you can play. Turn on the bass, and make up your own. "
      <button class="link" on.click={practice.start_another_night()}>"Ride another night"</button>
    } else {
      "{(night.hours_until_dawn - course.hours_passed).with_noun("lesson")} until sunrise."
    }
  </p>
  <ol class="line" aria-label="Lessons">
    for lesson in Lesson.all {
      <li class.learned={course.is_learned(lesson)}>
        <button
          class="plain"
          aria-current={if lesson == course.lesson { "true" } else { none }}
          on.click={practice.begin_lesson(lesson)}
        >
          {lesson.title}
        </button>
        if course.is_learned(lesson) { <small>"learned"</small> }
      </li>
    }
  </ol>
}
