// The Undo that's offered after a change that could lose a riff, a tuning or the lessons. The
// toasts' limits are all here and in undo.css.
import unicode
import widgets/toasts

// undo.css fits this many toasts on the smallest screen.
const most_at_once = 12

// A longer name would leave a toast no room to say what became of it.
const longest_name = 24

var showing = 0

// Gives true if it's pressed. While the screen is full it waits, and then has its whole time.
pub fn offer(text: Str) -> Bool {
  while @showing == most_at_once { await until @showing < most_at_once }
  @showing += 1
  on_exit(() => @showing -= 1)
  await toasts.show_with_button(text, "Undo")
}

// A name as a toast gives it.
pub fn quoted(name: Str) -> Text { "“{unicode.truncate(name, longest_name)}”" }

// The class brings undo.css to the widget.
pub view Toasts() { <toasts.ToastList class="toasts"/> }
