// The night passes by an hour for each lesson that's learned, from ten until sunrise at six.
import ./lessons { Lesson }

pub const hours_until_dawn = Lesson.all.size

pub fn hours_passed(learned: [Lesson]) -> Int { Lesson.all.count(lesson => learned.has(lesson)) }

pub fn clock(hours_passed: Int) -> Text {
  match (22 + hours_passed) % 24 {
    0 => "Midnight"
    hour if hour > 12 => "{hour - 12} pm"
    hour => "{hour} am"
  }
}

expect [0, 1, 2, 3, hours_until_dawn].map(hours => clock(hours))
  == ["10 pm", "11 pm", "Midnight", "1 am", "6 am"]

expect hours_passed([:whistle, :scale, :whistle]) == 2
