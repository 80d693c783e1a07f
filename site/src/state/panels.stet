// Which of the panels beside the harmonica is open.
import ./recorder

pub table Panel | title: Str {
  learn         | "Learn"
  retune        | "Retune"
  songbook      | "Songbook"
  help          | "How to play"
}

pub var current = Panel.learn

pub fn open(panel: Panel) {
  if panel != :songbook { recorder.stop() }
  @current = panel
}
