# Night Train Harmonica

This is a web page for learning the blues harmonica. A traveler in the top bunk of a sleeper car has
a ten-hole harmonica, and all night to learn it. You play it, bend its notes, retune its reeds and
keep riffs of your own, while eight short lessons take the night from ten o'clock to sunrise. The page
makes all its own sound, from the reeds to the rails.

## Running it

The page is written in Stet, whose pages are experimental, and has been tried only in Chromium.

    stet run --watch                  # serves it at http://127.0.0.1:8080
    stet prove --thorough             # proves the claims
    stet test --thorough --scripts    # runs the tests, some of them in Chromium
    stet release                      # writes site/dist, which needs https for its sound

## A first few minutes

1. **Play a note.** Open the page, and point at hole 4 of the large harmonica. Hold **D** to draw. The
   readout over the harmonica says "D5 draw 4".
2. **Bend it.** Keep D down, and hold **S** too. The note sinks, and the readout says "D♭5 draw 4, bent
   1 semitone". The chart has a ladder under each hole, and D♭5 is the rung between hole 4's two reeds.
   Let go of both keys.
3. **Retune a reed.** Choose **Retune**, where B♭5 is crossed out because no hole has it. In row 6 of
   the table, press the **+** to the right of A5 twice. The panel says "Gained B♭5." Press and hold
   that new rung on hole 6's ladder to hear it.
4. **Save a riff.** Choose **Songbook**, and then **New riff**. Name it Porch, type `-4 -4' 4 -6'` as its
   tab, and press **Save**. **Show me** plays D5, D♭5, C5 and B♭5. The riff is still in the Songbook
   after a reload.

Then choose **Learn** for the lessons, or turn on **Bass** for a twelve-bar blues to play over.

| To | Do this |
|-|-|
| Move along the holes | Slide the pointer, or press ← and → |
| Widen the mouth for a chord | Move up onto the metal cover, or press ↑ |
| Bend | Move down the hole's ladder in the chart, press ↓, or hold **S** for one semitone |
| Blow or draw | Hold **F** or **D**, or just press a note in the chart |
| Cup your hands | Hold **A** |
| Make a long note throb | Hold **V** |

On a touch screen, the five pads stand in for the keys, and you can hold one note and tap another for
a shake.

## Rules that must always hold

1. Only adjacent holes under the mouth sound, all in the same breath direction. A reed that the mouth
   leaves dies away in 18 ms, and the compartment has a short echo, but neither counts as sounding.
2. Neither a bend nor a vibrato ever takes a note below its hole's lower reed.
3. The chart lists as bends exactly the semitones strictly between each hole's two reeds.
4. In every tuning, a hole that begins to sound is at the pitch that's asked of it, vibrato apart. A
   bend glides only on a hole that's already sounding.
5. A vibrato never goes sharp.
6. Holding Vibrato never changes which steps a lesson or a riff counts, or what a take records.
7. In every tuning, Show me plays each note of a riff at the pitch that was saved, or rests if it's out
   of reach.
8. Editing a riff and saving it untouched changes no note, chord or length.
9. Saving or deleting one riff never loses another, even with two tabs open.
10. Every Undo that's offered is on the screen, where it can be pressed.
11. Retuning a reed never moves the table's buttons, in any layout, with the browser's text from 16 to
    32 pixels.

## The other rules

### The harmonica

- It's in C, in Richter tuning, and has no overblows.
- Only a hole's higher reed bends, and it follows the player down to a quarter tone above the lower
  one. A ladder lists its notes from the highest down.
- A new breath waits for the old one's reeds to stop. A note that starts from silence has its breath
  at once.
- The lungs last eight seconds either way from rest, and come back within two.
- Cupped hands close less tightly on a high note, so that it's muffled and still plainly heard, at half
  of its level or more. A chord goes by its highest note.
- A browser allows sound only after a tap, a click or a key. A finger counts once it has lifted, and a
  scroll or Escape doesn't count. Until then, on a touch screen, the readout says "Tap once for sound"
  in place of the note's name. Lessons count even so.

### The pointer, the fingers and the keys

- The mouth is over the hole under the pointer, and stays at the end that a drag has passed. It covers
  one to four holes, and each band of the cover adds one.
- A press anywhere on a rung plays its note, alone and in tune, until the pointer has gone more than 4
  pixels in a straight line from where it went down. Holding Blow, Draw or Bend can change that note.
  Only a press on a rung is allowed this wobble.
- After that the pitch slides from one rung to the next, as it does for a pointer that isn't pressed.
  It's in tune on the middle half of each rung, if the breath is that rung's. Sliding never turns the
  breath round.
- The finger that came down last has the mouth. When it lifts, the latest one that's still down takes
  over, where it is now and with the breath that it began with.
- The five keys go by their place on the keyboard, and are labeled as on a QWERTY one. If Blow and Draw
  are both held, the later one wins.
- ← and → move the mouth by one hole, as far as the ends. ↑ and ↓ widen or narrow it by one hole, or
  take the bend to the next rung. While a list has the focus the arrows are its own, and so are ← and →
  on the panels' tabs.
- Opening a list or the browser's menu lets go of every key and pad, since the page wouldn't hear a
  release. So does pressing any key but the five while a list has the focus. Whatever lets go of the
  keys lets go of all the fingers too.
- Typing never plays the harmonica.

### Vibrato

- While **V** or its pad is held, what you play pulses 4.8 times a second. That's three times to each of
  the bass's beats, though not in step with them.
- In each pulse the pitch dips smoothly by 30 cents and comes back, and the loudness dips with it to
  about 70%. That's measured before the echo, which deepens it on some notes and lessens it on others.
- A hole's lower reed, and reeds in unison, pulse in loudness only. In Richter, that's blow 1 to 6 and
  draw 7 to 10.
- It works on bends, with cupped hands and on chords, whose holes pulse together. It makes no sound
  without a breath, and uses no extra air.
- It starts at the top of a pulse, when V is pressed or a note follows a rest, and keeps its time
  through a change of hole or of breath.
- It starts and stops without a click. A pulse that's let go on its way down turns back, and the note
  is steady within a quarter of a second.
- The readout and the chart go by the note that you're holding, and the readout ends with ", vibrato".
  Show me never has it.

### Retuning

- Each reed can be moved by itself, four semitones either way. It can even go past its partner, and
  then the other breath does the bending.
- The panel lists each blues note from C4 to C7 once, along with any beyond that a retuned reed
  reaches. A note is in reach if it's one of some hole's reeds or lies between them, and is shown with
  the way that takes the least bending. Gains and losses are counted against the factory's tuning.
- "Your own" is the latest tuning that was none of the named ones. Once there is one, it stays in the
  Tuning list. Choosing from the list never changes it, and retuning a reed while it's in use just
  changes it. A reed that takes it onto a named tuning leaves it as it was one step before.
- Retuning a named tuning can replace "Your own", and so can an Undo. That never happens without an
  Undo that puts the earlier one back in use, even with two tabs open.

### Lessons and Show me

- A note counts once it has been held for 60 ms, alone and within 30 cents. A chord counts when just
  its holes have sounded for as long, with its breath and any hands that it asks for, even if it's bent.
- Lessons don't mind rhythm or wrong notes. A step that repeats needs a fresh breath, and turning the
  breath round counts as one, for a note that both breaths have.
- **Ride another night** starts the lessons over. Its Undo brings back all the lessons learned, and
  leaves you on the first one.
- **Show me** plays every step in turn, with a break of 60 ms between repeats. Straight after a
  different bend of the same reed, a note takes about a tenth of a second to glide to its pitch.
- Show me stops if an Undo or another tab changes the tuning.

### Writing a riff

**New riff** takes a name and some tab. Names may repeat, but can't be blank. The tab has 1 to 200
steps, not all rests, with spaces or line breaks between them. Save reads it in the tuning in use, or
says which step is first wrong, and why.

| Write | For |
|-|-|
| `4`, and `-4` or `−4` | Blow 4, and draw 4 |
| `-3'`, `-3"`, `-3↓3` | A bend of one, two or three semitones, which has to be on that hole's ladder for that breath. Primes and curly quotes count too. `↓` with a number may stand for any bend, but can't be mixed with the other marks |
| `-123`, `8910` | A chord of two to four adjacent holes, written upward, with no bend |
| `B♭5`, `Bb5`, `C♯5`, `C#5` | A note from A♭3 to E7, with a capital letter. It may be out of reach |
| `.` | A rest |
| `-4:2` | A length, from 1 to 99 thirds of a beat. Without one, a step lasts one of the bass's beats |

- **Edit** writes the tab for the tuning in use, and Save reads it in that same tuning, even if you've
  retuned meanwhile. Changing panels keeps your text.
- Changing a riff's tab makes the holes in the box the ones that you wrote. Changing just its name
  keeps the holes that it had.
- If two tabs change one riff, the later Save wins. Saving a riff that another tab has deleted brings
  it back.

### Recording a riff

- **Record** takes down what you play, and never Show me. A note or a chord is a step once it has been
  held as a lesson would ask. Cupping, vibrato, slides and a chord's bend aren't kept.
- A step lasts until the next one begins or the sound stops, and silence between steps is a rest. A
  slip that's too short to be a step still splits a note, but doesn't split a rest.
- Lengths round to the nearest third of a beat, 99 at most. A note or a chord gets at least 1, and a
  rest that rounds to 0 is dropped.
- A take ends at Stop, on leaving the panel, or when its 200th step has had its whole length. Rests
  count as steps, so a full take may end with one.
- It's saved as "Take N", with the lowest N that's free, though two takes that end at one instant in
  two tabs may share a name. An empty take saves nothing.

### Practicing a riff

- Choosing a riff teaches it like a lesson, and skips its rests when you play. It asks for nothing
  while you type or record. Riffs never move the night's clock, and Ride another night leaves them alone.
- The newest riff is first in the list, and one that has just been saved or recorded is chosen. Editing
  it or undoing its **Delete** keeps its place in the list. Changing its steps starts it from the top.
- A riff keeps its notes when you retune, and its chords keep their holes. A note is shown and played
  as you wrote or recorded it, while that still gives the same note. Otherwise it takes the least bend,
  then the lowest hole, and then the draw if that hole's reeds are in unison.
- A note that's out of reach shows as "?", and the count of such notes includes each time that one comes.
- A long riff's list of steps follows Show me, and then goes back to the step that's due.

### Undo, and what's kept

- Deleting a riff, riding another night and replacing "Your own" each offer an Undo for ten seconds,
  in a toast. Toasts show at the top of the window, so that they don't cover the reed that was just tapped.
- Five or more toasts close up to a line each. Twelve show at once, and any later Undo waits for room
  and then has its whole time.
- A toast may shorten a riff's name, but the riff keeps all of it.
- The browser keeps the tuning in use, your own tuning, the key, the lessons learned and your riffs. A
  saved tuning that's out of range gives way to the factory's.
- Text that hasn't been saved, and a take that hasn't ended, are lost if the page is closed. A crash of
  the browser may lose the last few seconds of retuning.

### Small screens and large text

- A phone held sideways is any window that's at least 480 pixels wide and at most 500 tall. There the
  picture comes after the instrument. Up to 980 pixels wide the title does too, and there's room at
  each side to scroll by.
- From 320 pixels tall, at the usual size of text, such a phone opens with the holes and the whole
  factory chart in sight, and those rungs are at least 24 pixels tall. Under 360 pixels tall, the
  instrument is drawn at seven eighths of its height.
- The Retune panel keeps room for the tallest chart and the longest words. With larger text on a narrow
  panel, a hole's bends go under its reeds in the table.
- With text from 16 to 32 pixels, the "Blues in" list shows its key, and each rung stays in its column
  with its whole note showing. The instrument's text may grow less than the rest.
- The pads show their hints only in a window that's over 1200 pixels wide, or more with larger text.

## Known faults

- At 320 pixels wide, while recording, a long readout covers the picture and loses its last word.
- Dismiss, on the notice of a failed save, is near black on dark blue.
- With larger text on a phone, a toast may cover the table's top rows, and the panels' tabs scroll
  sideways.

## What is proved, and what is only tested

The proofs hold for every tuning. They're about the plain functions in site/src/rules, and the
synthesizer as far as the pitch that it sets for each reed. **The samples that come out are only
tested, and so is how the page joins those functions to its keys, fingers, timers, screen and
storage.** The tone has been measured, and not judged by ear.

Within those bounds, rules 1 to 8 are proved, apart from rule 1's 18 ms and rule 4's glide. For rule 7,
what's proved is the pitch that Show me aims at. Rules 9 to 11 are only tested. This is how far the
proofs go in each subject:

- **The harmonica** (`mouth.tones`, `Hole.pitch`, `chart.ladder`, `lungs`). It's proved that each hole
  under the mouth sounds once, how far a reed bends, and how long the lungs last. Each listed bend can
  be played in tune, and a hole can play no note that isn't listed. Which notes the factory's tuning,
  the named tunings and the lessons have is only tested.
- **The synthesizer** (`Mixer.fill`, `Reeds`). It's proved that air goes to just the holes under the
  mouth, or to none while the breath turns round, and that each takes its pitch from the tuning, the
  bend and the vibrato. A reed with no air never starts to sound, a blow never overlaps a draw, a note
  from silence has its breath at once, and making a block of sound never panics. That a note stays at
  the pitch that it began on is only tested, and so is cupping.
- **The controls** (`Pose`, `Finger`, `Fingers`, `Held`). It's proved which holes the pointer covers,
  apart from a thousandth of a hole at each edge, and that a press on a rung or a slide to its middle
  half plays its note. So is what each arrow does, and that ↑ and ↓ change the higher reed's pitch
  whenever it has room. It's proved that a wobble changes nothing, that the fingers keep their order
  and their breaths, and that the keys and pads ask for a breath exactly while Blow or Draw is held,
  with a new press winning. The wobble's 4 pixels are only tested, and so is breathing by pressing the
  harmonica itself.
- **Vibrato** (`Hole.dipped_pitch`, `Mixer.fill`). It's proved that every higher reed dips alike, by 30
  cents at most, that no lower reed dips, and that no step of Show me has a vibrato. Unless it's asked
  for, it changes neither the pitch nor the level of a note that's steady or starts from silence. That
  it pulses when it's asked for, that it soon stops, and that a held V doesn't reach Show me are only
  tested.
- **Retuning** (`Harp.retune`, `Bench.apply`, `blues.survey`). It's proved which reed moves, what "Your
  own" is, and that one that's replaced is handed back for an Undo. So are the blues notes that are
  listed, gained and lost, and the way that's given to play each. The Undo itself is only tested.
- **Lessons and practice** (`Target`, `step.next_due`). It's proved which notes and chords are accepted,
  that the way that's found for each is accepted, and which step is due. Putting that way into words
  and ringing it on the chart are only tested, as are the 60 ms and the fresh breath.
- **Show me** (`step.demonstration`, `Target.rung`). It's proved that no step is left out or out of turn,
  that chords keep their holes, and which rung a note takes after a retuning. The rhythm, the break
  between repeats, the draw for reeds in unison and when it stops are only tested.
- **Tab** (`tablature.read`, `draft`). It's proved that saved tab keeps to the limits on steps, bends and
  names, that untouched tab is never refused, and that retuning during an edit changes nothing that
  Save reads. What each mark means and what's refused are only tested, and so is that the steps you
  leave alone in a changed tab read back the same.
- **Record** (`recording`). It's proved that it hears only what a lesson would accept, and never takes a
  note that's in tune for a slide. So are the rounding, the 200 steps, and the choice of a name among
  the riffs that this tab knows of. A take never opens with a rest, and gives a riff unless it's empty.
  **That a take holds what you played is only tested:** that each note gets into it, with its hole and
  its bend, and when each step begins and ends.

The tests are in the .tests files beside the code. Many compare it with site/src/plain.tests, a plain
harmonica that uses none of the rules' functions. Those in sound/ measure the samples. Most of the rest
play the page by pointer, keys and touch, and read back what it shows, saves and asks of the speakers.
Four scripts try the built page in Chromium:

- test/real_audio.mjs plays it, and measures what reaches the speakers.
- test/first_touch.mjs checks that a touch screen asks for a tap just while sound isn't allowed.
- test/large_text.mjs measures the table, the chart and the toasts at five sizes of text.
- test/two_tabs.mjs saves riffs in two tabs at the same instant.

## Finding your way round the code

In site/src, rules/ has the plain types and functions. sound/ has the synthesizer, which runs on the
audio thread and takes its pitches from those rules. state/ has the page's vars, views/ has the
controls, and scene/ has the picture. Each file opens by saying what it's for. A view's style sheet is
beside it, and site/styles has the sheets that lay out the whole page.

The spec functions, the numbers in claims and plain.tests say the rules a second time, so keep them
apart from the code that they check.

The page uses Stet's look, data table, tabs, toasts, tooltips, shortcuts and icons. It leaves these:

- The chart isn't an extra/data_table, since it's a surface to play on, with columns of different
  lengths. Nor is the list of riffs, which is just their names.
- The box of tab isn't extra/code_view's field, whose lines don't wrap and which takes the Tab key.
- The five held keys don't use widgets/shortcuts, which doesn't report a key's release. The arrows do.
- There's no widgets/dialog or extra/undo. Help is a panel, so that you can play while you read it, and
  each Undo is in its toast.
