# Night Train Harmonica

A traveler in the top bunk of a sleeper car has a ten-hole harmonica, and all night to learn it.
You play it, bend its notes and retune its reeds. Eight short lessons take the night from ten
o'clock to sunrise. The page makes all its own sound, from the reeds to the rails.

It's written in Stet, whose pages are experimental. It has been tried only in Chromium.

    stet run --watch                  # serves it at http://127.0.0.1:8080
    stet prove --thorough
    stet test --thorough --scripts
    stet release                      # writes site/dist, which needs https for its sound

## Playing

| To | Do this |
|-|-|
| Move along the holes | Slide the pointer, or press ← and → |
| Widen the mouth for a chord | Move up onto the metal cover, or press ↑ |
| Bend | Move down the hole's ladder in the chart, press ↓, or hold **S** for one semitone |
| Blow or draw | Hold **F** or **D**, or just press a note in the chart |
| Cup your hands | Hold **A** |
| Make a long note throb | Hold **V** |

On a touch screen, the five pads stand in for the keys, and you can hold one note and tap another for
a shake. **Retune** moves any reed, and shows which blues notes that gains and loses. **Bass** adds a
twelve-bar blues to play over. The tuning in use, your own tuning, the key, the lessons learned and
your riffs are kept in the browser.

A browser allows sound only after a tap, a click or a key, and a finger counts once it has lifted.
Until then, on a touch screen, the readout says "Tap once for sound". Lessons count even so.

These must always hold:

- In every tuning, a hole that begins to sound is at the pitch that's asked of it, vibrato apart, and
  no bend passes a lower reed. A bend glides only on a hole that's already sounding.
- Every Undo that's offered is on the screen, where it can be pressed.
- Retuning a reed never moves the table's buttons, with the browser's text from 16 to 32 pixels.

## Vibrato

While **V** or its pad is held, what you play pulses 4.8 times a second, which is three times to each
of the bass's beats, though not in step with them. In each pulse the pitch dips smoothly by 30 cents
and comes back, and the loudness dips with it to about 70%. It works on bends, with cupped hands and
on chords, whose holes pulse together. It starts and stops without a click, and the note is steady
within a quarter of a second of letting go. It makes no sound without a breath, and uses no extra air.

The readout, the chart, lessons, practice and Record all go by the note that you're holding, and the
readout ends with ", vibrato". A take doesn't keep it, and Show me never has it.

These must always hold:

- Without Vibrato, everything sounds as it did before there was one.
- Holding Vibrato never changes which steps a lesson or a riff counts, or what a take records.
- It never goes sharp, and never takes a note below its hole's lower reed.

## The songbook

**New riff** takes a name and some tab: 1 to 200 steps, not all rests, with spaces or line breaks
between them. Save reads it in the tuning in use, or says which step is first wrong, and why. Names
may repeat, but can't be blank. Typing never plays the harmonica.

| Write | For |
|-|-|
| `4`, and `-4` or `−4` | Blow 4, and draw 4 |
| `-3'`, `-3"`, `-3↓3` | A bend of one, two or three semitones, which has to be on that hole's ladder for that breath. Primes and curly quotes count too |
| `-123`, `8910` | A chord of two to four adjacent holes, written upward, with no bend |
| `B♭5`, `Bb5`, `C♯5`, `C#5` | A note from A♭3 to E7, which may be out of reach |
| `.` | A rest |
| `-4:2` | A length, from 1 to 99 thirds of a beat. Without one, a step lasts one of the bass's beats |

**Record** takes down what you play, and never Show me. A note is a step once it has been held for
60 ms, alone and within 30 cents, and so is a chord that's held as long. A step lasts until the next
one begins or the sound stops, and silence between steps is a rest. Lengths round to the nearest third
of a beat, 99 at most. A note or a chord gets at least 1, and a rest that rounds to 0 is dropped.
**Cupping, vibrato, slides and a chord's bend aren't kept.** Stop, leaving the panel or the 200th step
ends the take, and saves it as "Take N", with the lowest N that's free. An empty take saves nothing.

**Choosing a riff** teaches it like a lesson, and skips its rests when you play. The newest is first
in the list. Riffs never move the night's clock, and Ride another night leaves them alone.

**A riff keeps its notes when you retune.** A note is shown and played as you wrote or recorded it,
while that still gives the same note. Otherwise it takes the least bend, and then the lowest hole. One
that's out of reach shows as "?", and Show me rests for it. Chords keep their holes.

**Edit** writes the tab for the tuning in use, and Save reads it in that same tuning, even if you've
retuned meanwhile. Changing panels keeps your text. **Delete** has an Undo for ten seconds.

These must always hold:

- In every tuning, Show me plays each note of a riff at the pitch that was saved, or rests if it's out
  of reach.
- Editing a riff and saving it untouched changes no note, chord or length.
- Saving or deleting one riff never loses another, even with two tabs open.

## The rules that it keeps

### Proved, for every tuning

The proofs cover the rules themselves. How the page joins them to its keys, fingers, timers, screen
and storage is only tested, and so is the sound that comes out once a reed's pitch is set.

The brief's three rules:

- **Only adjacent holes under the mouth sound, all in the same breath direction.** Each of those
  holes sounds once, and with no breath, none does (`mouth.tones`, `Playing.tones`).
- **A bend never passes the hole's lower reed.** Only the higher reed bends, and it follows the
  player down to a quarter tone above the lower one (`Hole.pitch`).
- **The chart lists as bends exactly the semitones strictly between each hole's two reeds,** from
  the highest down (`chart.ladder`). Each can be played in tune, and a hole can play no note that
  isn't listed.

The synthesizer (`Mixer.fill`, `Reeds`):

- Air goes to just the holes under the mouth, or to none while the breath turns round. A reed with
  no air never starts to sound, and a blow never overlaps a draw, even as the old reeds die away.
- A reed that has air takes its pitch from the player's tuning, bend and vibrato, and is never below
  its hole's lower reed.
- **A hole that begins to sound is at the pitch that's asked of it,** apart from the vibrato's dip,
  whatever was played before and whichever other holes are sounding. That it then stays there, and
  that a bend glides on a hole that's already sounding, are only tested.
- A note that starts from silence has its breath at once.
- Making a block of sound never panics.

The controls:

- The mouth is over the hole under the pointer, apart from a thousandth of a hole at each edge, and
  stays at the end that a drag has passed. Each band of the cover adds a hole (`Pose.at`).
- Pressing anywhere on a rung plays its note, alone and in tune (`pressing_a_rung_plays_it`), and a
  wobble changes nothing (`Finger.move_to`). Holding Blow, Draw or Bend can change that note. That a
  wobble is up to 4 pixels is only tested.
- A pointer that slides is in tune on the middle half of each rung, if the breath is that rung's
  (`the_middle_of_a_rung_plays_it`). Sliding never turns the breath round.
- The fingers that are down keep their order and their breaths, and moving or lifting one leaves the
  others alone. The latest one that's down is picked for the mouth (`Fingers`).
- ← and → move the mouth by one hole, as far as the ends. ↑ and ↓ widen or narrow it by one hole, or
  take the bend to the next rung of that hole's ladder (`Pose.moved`). On the higher reed, each press
  changes the pitch if it has room to move (`arrows_are_heard_to_bend`).
- The keys and pads ask for a breath exactly while Blow or Draw is held, and a new press of either
  one wins (`Held`). Breathing by pressing the harmonica itself is only tested.
- The lungs last eight seconds either way from rest, and come back within two (`lungs`).

The vibrato:

- It never takes a reed sharp, or more than 30 cents flat. At any moment, each higher reed that has air
  dips by the same amount, however far it's bent, and no lower reed dips (`Hole.dipped_pitch`).
- **Unless it's asked for, it changes neither the pitch nor the level** of a note that's steady or that
  starts from silence (`Mixer.fill`). That it pulses when it's asked for, and soon stops, is only tested.
- **It never changes whether a lesson or a riff accepts what's played, or what the recorder hears**
  (`vibrato_counts_the_same`, `vibrato_records_the_same`).
- No step of Show me has it (`step.demonstration`). That a held V doesn't reach Show me is only tested.

Retuning and the lessons:

- Retuning moves the reed that's chosen and no other (`Harp.retune`).
- "Your own" is the latest tuning that was none of the named ones, and choosing from the list never
  changes it. Retuning it while it's in use just changes it. Whenever anything else replaces it, the
  earlier one is handed back for an Undo (`Bench.apply`).
- A blues note is listed once, and as in reach exactly when it's one of some hole's reeds or lies
  between them. The way that's given for it plays it in tune, with the least bending, and a note that
  has none can't be played at all (`blues.survey`).
- A blues note is gained exactly when it's in reach and wasn't at the factory, and lost exactly when
  it's the other way round.
- A lesson accepts a note exactly when it's played alone and within 30 cents. It accepts a chord
  exactly when just its holes sound, with its breath and the hands that it asks for. It accepts the
  way of playing that it finds for each (`Target`). Putting that way into words and ringing it on the
  chart are only tested. So are holding a step for 60 ms, and the fresh breath for one that repeats.

The songbook:

- **Show me aims at each note of a riff, alone and at its saved pitch, and rests exactly if it's out of
  reach.** Chords keep their holes, and no step is left out or out of turn (`step.demonstration`).
  Straight after a different bend of the same reed, a note is heard to glide to its pitch, in about a
  tenth of a second. The rhythm is only tested, and so are the 60 ms break between repeats and stopping
  if the tuning changes.
- A note stays on the rung that it was written on while that's on the chart with the same note.
  Otherwise it takes the least bend, and then the lowest hole (`Target.rung`). That reeds in unison
  give the draw is only tested.
- **Tab that's saved untouched is never refused, and changes no step** (`draft`). Retuning while you
  edit doesn't change the steps that Save reads. That the steps you leave alone in a changed tab read
  back the same is only tested.
- Saved tab has 1 to 200 steps, not all rests, with every bend on its ladder and every name from A♭3
  to E7 (`tablature.read`). What each mark means, and what's refused, are only tested.
- The step that's due is the next one that isn't a rest (`step.next_due`).
- Record hears only what a lesson would accept, and never mistakes a note that's in tune for a slide
  (`Sound.of`). **That a take holds what you played is only tested:** that each note gets into it, with
  its hole and its bend, and when each step begins and ends.
- A take has at most 200 steps, doesn't open with a rest, and gives a riff unless it's empty. A time
  rounds to the nearest third of a beat, 99 at most. The name is the lowest "Take N" that's free among
  the riffs that this browser tab knows of (`recording`).

### Only tested

Many of the tests compare with site/src/plain.tests, a plain harmonica that uses none of the rules'
functions.

- **The samples.** Tests measure the pitch of both reeds and each bend on every hole, and of single
  notes and bent chords in generated tunings. They check that a bend in the middle of a note arrives,
  that a reed stops in 18 ms, and that cupping muffles the overtones and keeps at least half of the
  level on every hole. The tone has been checked by such measurements, and not by ear.
- **The vibrato's sound.** Tests follow the pitch and the level through its pulses: their rate, depth
  and shape on every reed, on bends, cupped and in a chord, and how they start and stop. A phrase
  without vibrato is compared with figures that were taken before there was one. The depth is measured
  before the compartment's echo, which makes the loudness dip further on some notes and less on others.
- **The way from the page to the synthesizer.** Tests check that the speakers are asked for what the
  screen shows. test/real_audio.mjs then plays, retunes, bends, cups and pulses the built page in
  Chromium, by keys and by two fingers, and measures its output. test/first_touch.mjs opens it on a
  touch screen in twelve ways, and checks that it asks for a tap just while sound isn't allowed.
- **The page.** Tests play it by pointer, keys and touch, and check that the holes, bands and rungs
  are drawn where the proofs take them to be. They read back the chart for every way to tune each
  hole, and the readout, the blues notes, the lessons and what's saved. Its timers, for the lungs and
  the lessons, are only tested too, and so is Undo. Four fingers at once, and two tabs that retune in
  turn, are compared with plain models.
- **Keeping riffs.** Each is stored under its own key, so that saving or deleting one writes no other.
  Two tabs that save, edit, delete and undo are compared with a plain list, and test/two_tabs.mjs
  has two save at the same instant. Tests also write and read back every rung, note and chord in 81
  tunings, and type, practice and record 200 steps.
- **The layout.** Tests watch all the table's buttons through extreme tunings, in eight windows from
  320 to 1920 pixels wide. test/large_text.mjs does so in six windows at five sizes of text, from 16 to
  32 pixels, and measures the rungs, the list of keys and the toasts too. A phone held sideways is
  tried from 480 by 320 pixels to 1096 by 500. The five pads are measured in five windows, from 320
  pixels wide. Sixteen Undos, with names of all shapes, are heaped up and pressed in five windows.
- **The notes** of the factory's tuning, the named tunings and the lessons.

A saved tuning is checked when it's loaded, and one that's out of range gives way to the factory's.

## What the owner has settled

- **Retuning a reed leaves the table's buttons where they are,** in every layout. For that, the
  Retune panel keeps room for the tallest chart and the longest words. With text from 16 to 32 pixels,
  the "Blues in" list shows its key, and each rung stays in its column with its whole note showing. The
  instrument's text may grow less than the rest.
- **"Your own" is the latest tuning that was none of the named ones.** Once there is one, it stays in
  the Tuning list and is kept between visits. Choosing from the list loses nothing, and retuning a
  reed while "Your own" is in use just changes it.
- **It's never replaced by another without an Undo,** even with two tabs open. That can happen when a
  named tuning is retuned, or by an Undo. The toast lasts ten seconds, and puts the earlier one back
  in use.
- **Ride another night** has an Undo for ten seconds, which brings back all the lessons learned.
- **A press anywhere on a rung plays its note in tune,** until the pointer has gone more than 4
  pixels from where it went down. From then on the pitch slides from one rung to the next, as it does
  for a pointer that isn't pressed.
- **The finger that came down last has the mouth.** When it lifts, the latest one that's still down
  takes over, where it is now and with the breath that it began with. Whatever lets go of the keys
  lets go of all the fingers too.
- **A phone held sideways** opens with the holes and the whole factory chart in sight, **from 320 pixels
  tall,** at the usual size of text. That chart's rungs are at least 24 pixels tall.
- **The vibrato never goes below a hole's lower reed.** That reed, and reeds in unison, pulse in
  loudness only. In Richter, that's blow 1 to 6 and draw 7 to 10.
- The vibrato's 70% is measured before the echo.
- A crash of the browser may lose the last few seconds of retuning.
- A reed that the mouth leaves dies away in 18 ms, and the compartment has a short echo. Neither
  counts as a hole sounding.
- Lessons accept a bent chord.
- The five keys go by their place on the keyboard, and are labeled as on a QWERTY one.

In the songbook:

- A riff that has just been saved or recorded is chosen. Editing it or undoing its Delete keeps its
  place in the list, and changing its steps starts it from the top.
- A note's letter is a capital. `↓2` may stand for any bend, but can't be mixed with ticks.
- Changing a riff's tab makes the holes in the box the ones that you wrote. Changing just its name
  keeps the holes that it had.
- If two tabs change one riff, the later Save wins. Saving a riff that another tab has deleted brings
  it back.
- The count of notes out of reach counts each time that one comes.
- A long riff's list follows Show me, and then goes back to the step that's due.
- A riff asks for nothing while you type or record.
- A take's 200th step keeps its whole length, so the take ends when that step does. Rests count as
  steps, and so a full take may end with one.
- A slip that's too short to be a step still splits a recorded note. It doesn't split a rest.
- Delete's toast may shorten a riff's name. The riff keeps all of it.
- Text that hasn't been saved, and a take that hasn't ended, are lost if the page is closed.
- Two takes that end at one instant, in two tabs, may share a name.
- Where the easiest way to a note is a hole whose reeds are in unison, it's the draw.

## What the brief left open

- The harmonica is in C, in Richter tuning. A reed can be moved four semitones either way, even past
  its partner, and then the other breath does the bending. There are no overblows.
- The mouth covers one to four holes. If both breath keys are down, the later one wins.
- While a list has the focus, the arrows are its own, and so are ← and → on the panels' tabs.
- Opening a list or the browser's menu lets go of every key, pad and finger, since the page wouldn't
  hear a release. So does pressing any key but the five while a list has the focus.
- A new breath waits for the old one's reeds to stop.
- Cupped hands close less tightly on a high note, so that it's muffled and still plainly heard. A
  chord goes by its highest note.
- The lungs last eight seconds either way from rest, and come back within two.
- A pitch counts as a note within 30 cents. Lessons don't mind rhythm or wrong notes.
- A reed that takes "Your own" onto a named tuning leaves "Your own" as it was one step before.
- Toasts show at the top of the window, so that they don't cover the reed that was just tapped.
- Five or more toasts close up to a line each. Twelve show at once, and any later Undo waits for room
  and then has its whole ten seconds.
- Undoing **Ride another night** leaves you on the first lesson.
- The 4 pixels of wobble are measured in a straight line, and apply only to a press on a rung.
- The blues notes are counted from C4 to C7, along with any beyond that a retuned reed reaches.
- A phone held sideways is any window that's at least 480 pixels wide and at most 500 tall. There the
  picture comes after the instrument. Up to 980 pixels wide the title does too, and there's room at each
  side to scroll by. Under 360 pixels tall, the instrument is drawn at seven eighths of its height.
- While the readout asks for a tap, it doesn't name the note. A scroll or Escape doesn't allow sound.
- With larger text on a narrow panel, a hole's bends go under its reeds in the table.
- Turning the breath round counts as a fresh breath, for a note that both breaths have.
- Show me stops if an Undo or another tab changes the tuning.
- A vibrato starts at the top of a pulse, when V is pressed or a note follows a rest. It keeps its time
  through a change of hole or of breath, and a pulse that's let go on its way down turns back.
- The pads show their hints only in a window that's over 1200 pixels wide, or more with larger text.

## The code

In site/src, rules/ has the plain types and functions, and sound/ has the synthesizer, which runs on
the audio thread and takes its pitches from those rules. state/ has the page's vars, views/ has the
controls, and scene/ has the picture.

The page uses Stet's look, data table, tabs, toasts, tooltips, shortcuts and icons. It leaves these:

- extra/data_table for the chart, which is a surface to play on, with columns of different lengths.
  The table of reeds does use it. The list of riffs is just their names.
- extra/code_view's field for the box of tab, since its lines don't wrap and it takes the Tab key.
- widgets/shortcuts for the five held keys, since it doesn't report a key's release. The arrows do
  use it.
- widgets/dialog and extra/undo. Help is a panel, so that you can play while you read it, and a
  change that could lose a tuning, the lessons or a riff has an Undo in its toast.
