# Reviews

## 2027-01-09, at d842e73

Three small bugs, all in how the page looks. I found no lost data, no panic, and no break of the
brief's three rules.

I played the built page in Chromium, by keys, mouse and emulated touch, and measured its output.
Nobody listened to it. I tried:

- Every rung, pressed near a corner, in eight extreme or random tunings. The chart, the readout, the
  blues notes and a third of the pitches were compared with a separate model.
- Vibrato on every factory rung, on a chord, by two fingers, in a take, in practice, in Show me and
  through all eight lessons. Then Ride another night, and its Undo.
- Some 40 odd or wrong pieces of tab, up to 500,000 steps, and odd names. Takes that run out of air,
  leave the panel, end during an edit or reach 200 steps.
- Seven deletes and seven Undos of riffs with one name. Two tabs that edit, rename, delete and retune.
  Reloading, leaving and coming back, and storage that's full or blocked.
- Retuning in six sizes of window, and phones upright and sideways.

### Bugs, worst first

1. **A small phone held sideways opens with part of the chart out of sight.**
   - Input: open the page at 640 by 320, which is the vibrato ticket's smaller phone on its side.
   - Right: the holes and the whole factory chart are in sight, as README.md says the owner has settled.
   - Seen: hole 3's G4 is wholly off the screen, at 324 to 355 pixels down. It's the same at 568 by 320.
     At 844 by 340, as under a browser's bar, half of it is cut off.
2. **On a narrow phone, a long readout covers the picture and loses its last word.**
   - Input: at 320 by 640, press Record. Hold the cover's "4 holes" band over hole 2, with the Bend and
     Vibrato pads.
   - Right: the readout can be read, and ends with ", vibrato", as the ticket asks.
   - Seen: it takes five lines. The first lies over the picture, and the left hand hides all but "vibr"
     of the last. Even B♭4 alone, with Vibrato, takes four lines and touches both. At 360 wide it fits.
3. **The button on the notice of a failed save can hardly be read.**
   - Input: with the browser's storage full or blocked, save a riff.
   - Right: "Dismiss" is as legible as the page's other buttons.
   - Seen: it's near black on dark blue, a contrast of about 1.5 to 1. The warning itself is plain.

### For the owner to decide

1. **Half of the reeds have no vibrato in their pitch.** This is README.md's open question. Hold F and V
   on hole 4: C5 stays within a cent, and only its loudness pulses. In the chord draw 6–7, A5 dips and B5
   doesn't. The ticket asks for the dip in whatever is played, and SPEC.md forbids only a *bend* to pass
   the lower reed. Should every reed dip?
2. **The echo changes how deep the vibrato is.** The ticket asks for about 70% of the level, and leaves
   out the echo only for pitches. At the speakers, case 1's D5 falls to 81% of its steady level, and case
   2's cupped E6 swings from 50% to 112%. Most other rungs fall to between 65% and 78%. Is 70% before the
   echo enough?
3. **Show me slides into a note that follows a different bend, even on another hole.** Save `-3''' -2:1`.
   The G4 starts more than a semitone flat, and takes about 80 of its 208 ms to come within 30 cents.
   README.md's rule is that each note is played at its saved pitch. Should a new hole start in tune?
4. **A slip that's too short to be a step still splits a recorded note.** Record, hold draw 4 for 1,250
   ms, and brush S for 15 ms halfway. The take is `−4 −4`, where one long note would be `−4:6`. Such a
   slip doesn't split a rest. Should it leave a note whole too?

## 2027-01-09, a second review, at 965a55a

Two more bugs, both in layout, and the first can cost a riff. I found no panic, and no break of the
brief's three rules. The first review's findings still stand, since the code hasn't changed.

I played the released page in Chromium, and measured its output. Touch was emulated, and nobody
listened. I looked where the first review didn't:

- A tuning and a riff that older builds had saved. Closing the browser or killing it just after a
  save. A page served without https, which warns that it has no sound and still keeps riffs.
- A songbook of 500 riffs of 200 steps, which opens in under a second. Long names, a name typed by an
  input method, and tab with tabs and wide spaces.
- Sound at five sample rates, from 8 to 192 kHz. The first touch of a visit, and two fingers in turn.
- The clock: the lungs, four takes of 25 random rungs that each came back exactly, and Show me through
  200 short steps. That ended on time, or 7% late with the processor slowed four times.
- Some 4,500 random keys, fingers and clicks, which never lit a wrong hole or left a note on. Double
  clicks, two mouse buttons, and keys while the focused button is disabled.
- Larger text, high contrast, and widths from 320 to 1490 pixels.

### Bugs, worst first

1. **On a phone, deleting a riff with a long unbroken name leaves no Undo in reach.**
   - Input: at 390 by 844, save `-2 -3 4` as `sonny_boy_williamson_help_me_intro_slow`. Tap Delete.
   - Right: the toast has an Undo that can be tapped, as README.md says. Delete doesn't ask first.
   - Seen: the toast shows the name and "was deleted", and no button. Undo is off the screen, at 392 to
     458 pixels across, and neither a swipe nor a pinch brings it in. Ten seconds later the riff is gone
     for good. The same name with spaces is fine. At 320 wide, 33 characters are enough, and at 1280 a
     pasted link of 140 does it.
2. **With larger text, retuning moves the table, and the next click retunes another reed.**
   - Input: set the browser's font size to 24 pixels. At 1280 by 800, choose Country, and click draw
     3's + twice without moving the mouse.
   - Right: draw 3 goes up two semitones. The owner has settled that the table's buttons stay where
     they are in every layout, though README.md says that only the usual size of text is tested.
   - Seen: the table jumps 28 pixels after the first click, so draw 3 becomes C5 and draw 4 becomes
     E♭5. On a phone 360 wide, it jumps with text of 20 pixels. With text of 32 pixels at 1280 wide, it
     jumps from Richter too, and the chart's rungs overlap and hide many of their notes' names.

### For the owner to decide

1. **On a touch screen, a visit's first note is silent, and nothing says why.** In a new browser, hold
   the ringed C5 for three seconds. The readout says "C5 blow 4" and the lesson counts it, with no
   sound. The vibrato ticket's case 7 is silent too, if it's the first touch. The browser allows sound
   only once a finger has lifted, and README.md doesn't mention it. Should the page ask for a tap first?
2. **A pressed note can start flat when nothing was bent.** Hold blow 6's G5 with one finger, and press
   blow 8's E6 with another. E6 starts more than a semitone flat, and takes about 50 ms to come within
   30 cents. Draw 7 to draw 6 starts half a semitone flat, while draw 5 to draw 4 starts in tune.
   README.md names a glide from an earlier bend, but these are all plain notes, and it's settled that a
   press on a rung is in tune. This widens the first review's third question: should a new hole start
   in tune for the player too?
3. **A crash can lose the latest retuning.** I saved a riff, retuned a reed, and killed the browser a
   second later. The riff came back and the tuning didn't. Both came back after a kill at 15 seconds,
   and after a normal close. Is that good enough?
