# Night Train Harmonica

A traveler in the top bunk of a sleeper car has a ten-hole harmonica, and all night to learn it.
You play it, bend its notes and retune its reeds. Eight short lessons take the night from ten
o'clock to sunrise. The page makes all its own sound, from the reeds to the rails.

It's written in Stet, whose pages are experimental. It has been tried only in Chromium.

    stet run --watch                  # serves it at http://127.0.0.1:8080
    stet prove --thorough
    stet test --thorough --scripts
    stet release                      # writes site/dist, which needs https for its sound

## Playing

| To | Do this |
|-|-|
| Move along the holes | Slide the pointer, or press ← and → |
| Widen the mouth for a chord | Move up onto the metal cover, or press ↑ |
| Bend | Move down the hole's ladder in the chart, press ↓, or hold **S** for one semitone |
| Blow or draw | Hold **F** or **D**, or just press a note in the chart |
| Cup your hands | Hold **A** |

On a touch screen, the four pads stand in for the keys. **Retune** moves any reed, and shows which
blues notes that gains and loses. **Bass** adds a twelve-bar blues to play over. The tuning, the key
and the lessons learned are kept in the browser.

## The rules that it keeps

These are proved, for every tuning, in site/src/rules.

- **Only adjacent holes under the mouth sound, all in the same breath direction.** Each of those
  holes sounds once, and with no breath, none does (`mouth.tones`).
- **A bend never passes the hole's lower reed.** Only the higher reed bends, and it follows the
  player down to a quarter tone above the lower one (`Hole.pitch`).
- **The chart lists as bends exactly the semitones strictly between each hole's two reeds**
  (`chart.ladder`). Each can be played in tune, and a hole can play no note that isn't listed.
- Retuning moves the reed that's chosen and no other (`Harp.retune`).
- A blues note is listed as in reach exactly when it's one of some hole's reeds or lies between them
  (`blues.survey`). Which notes make up the blues scale is only tested.
- The way of playing that a lesson shows is one that the lesson accepts (`Target.way`).

The proofs are about the notes that the page asks for. The rest is only tested:

- **The sound.** Tests measure the synthesizer's pitches, chords, bends, cupping and silence, and
  test/real_audio.mjs measures the built page's output in Chromium. Its tone has been checked by
  those measurements, and not by ear.
- **The page.** Tests play it by pointer, keys and touch, and read back the chart, the readout, the
  blues notes, the lessons and what's saved.
- **The notes** of the factory's tuning, the named tunings and the riffs.

## What the brief left open

- The harmonica is in C, in Richter tuning. A reed can be moved four semitones either way, even past
  its partner, and then the other breath does the bending. There are no overblows.
- The mouth covers one to four holes. If both breath keys are down, the later one wins.
- A reed that the mouth leaves dies away in 18 ms, and the compartment has a short echo. A new breath
  waits for the old one's reeds to stop.
- The lungs last eight seconds either way from rest, and come back within two.
- A pitch counts as a note within 30 cents. Lessons don't mind rhythm or wrong notes.
- The blues notes are counted from C4 to C7, along with any beyond that a retuned reed reaches.

## The code

In site/src, rules/ has the plain types and functions, and sound/ has the synthesizer, which runs on
the audio thread and takes its pitches from those rules. state/ has the page's vars, views/ has the
controls, and scene/ has the picture.

The page uses Stet's look, data table, tabs, toasts, tooltips, shortcuts and icons. It leaves these:

- extra/data_table for the chart, which is a surface to play on, with columns of different lengths.
  The table of reeds does use it.
- widgets/shortcuts for the four held keys, since it doesn't report a key's release. The arrows do
  use it.
- widgets/dialog and extra/undo. Help is a panel, so that you can play while you read it, and the
  one change that could lose a tuning has an Undo in its toast.
