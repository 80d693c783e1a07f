// The eight lessons that fill the night, each of which is a short riff.
import json { Json }
import ./harp { HoleNumber }
import ./hole { Breath }
import ./mouth { Mouth }
import ./notes { Note }
import ./step { Step, Ticks }
import ./target { Target }

pub table Lesson | title: Str {
  scale          | "Out and in"
  chug           | "Chug along"
  going_home     | "Goin’ Home"
  whistle        | "The whistle"
  first_bend     | "The first bend"
  blues_scale    | "The blues scale"
  missing_note   | "The missing note"
  sunrise        | "Sunrise blues"
}

pub Lesson is Json

pub table advice(lesson: Lesson) -> Str {
  :scale        => "Press the note that has a ring round it, or point at its hole and hold Blow (F) or Draw (D). Take care at hole 7, where the breath turns round."
  :chug         => "Move up onto the metal cover to take in more holes. With three in your mouth, pant like the engine: in, in, out, out."
  :going_home   => "Dvořák’s tune for the homesick, on three holes. Take a fresh breath for a note that comes twice."
  :whistle      => "Draw on two holes at once, and keep drawing. Hold Cup (A) to close your hands, and let go to open them."
  :first_bend   => "Hole 4’s reeds are a tone apart, so one note hides between them. While you draw, slide down its ladder, or hold Bend (S)."
  :blues_scale  => "Six notes and the octave, from hole 2 upward. Two of them have no reed of their own, and have to be bent for."
  :missing_note => "No factory hole has B♭5 between its reeds. Raise draw 6 twice, and the wider gap lets it in as a bend."
  :sunrise      => "At the top, the blow reed is the higher one, so that’s the one that bends. Start there, and tumble all the way home."
}

fn melody(tune: [(Note, Ticks)]) -> List<Step> {
  tune.map(((note, ticks)) => Step { target: Target.note(note), ticks })
}

fn chord(
  breath: Breath,
  first: HoleNumber,
  last: HoleNumber,
  ticks: Ticks,
  is_cupped: Bool? = none,
) -> Step {
  Step { target: Target.chord(Mouth { first, last }, breath, is_cupped), ticks }
}

pub fn Lesson.steps(self) -> List<Step> {
  match self {
    :scale => melody([(72, 3), (74, 2), (76, 1), (77, 2), (79, 1), (81, 2), (83, 1), (84, 6)])
    :chug => List.filled_by(8, i => chord(if i % 4 < 2 { :draw } else { :blow }, 1, 3, 2 - i % 2))
    :going_home => melody([(76, 4), (79, 2), (79, 6), (76, 4), (74, 2), (72, 6)])
      + melody([(74, 4), (76, 2), (79, 4), (76, 2), (74, 9)])
    :whistle => List.filled_by(6, i => chord(:draw, 3, 4, 1 + 3 * (i % 2), is_cupped: i % 2 == 0))
    :first_bend => melody([(74, 3), (73, 2), (74, 4), (73, 2), (72, 1), (71, 2), (67, 7)])
    :blues_scale => melody([(67, 2), (70, 1), (72, 2), (73, 1), (74, 3), (77, 2), (79, 7)])
    :missing_note => melody([(74, 2), (77, 1), (79, 2), (82, 4), (79, 2), (77, 1), (79, 6)])
    :sunrise => melody([(96, 2), (94, 4), (91, 2), (89, 1), (86, 3), (79, 2), (77, 1)])
      + melody([(74, 2), (73, 1), (72, 2), (70, 1), (67, 9)])
  }
}
