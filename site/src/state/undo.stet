// The Undo that's offered after a change that could lose a riff, a tuning or the lessons.
import widgets/toasts

// style.css fits this many toasts on the smallest screen.
const most_at_once = 12

var showing = 0

// Gives true if it's pressed. While the screen is full it waits, and then has its whole time.
pub fn offer(text: Str) -> Bool {
  while @showing == most_at_once { await until @showing < most_at_once }
  @showing += 1
  on_exit(() => @showing -= 1)
  await toasts.show_with_button(text, "Undo")
}
