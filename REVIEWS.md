# Reviews

## 2027-01-09, at d842e73

Three small bugs, all in how the page looks. I found no lost data, no panic, and no break of the
brief's three rules.

I played the built page in Chromium, by keys, mouse and emulated touch, and measured its output.
Nobody listened to it. I tried:

- Every rung, pressed near a corner, in eight extreme or random tunings. The chart, the readout, the
  blues notes and a third of the pitches were compared with a separate model.
- Vibrato on every factory rung, on a chord, by two fingers, in a take, in practice, in Show me and
  through all eight lessons. Then Ride another night, and its Undo.
- Some 40 odd or wrong pieces of tab, up to 500,000 steps, and odd names. Takes that run out of air,
  leave the panel, end during an edit or reach 200 steps.
- Seven deletes and seven Undos of riffs with one name. Two tabs that edit, rename, delete and retune.
  Reloading, leaving and coming back, and storage that's full or blocked.
- Retuning in six sizes of window, and phones upright and sideways.

### Bugs, worst first

1. **A small phone held sideways opens with part of the chart out of sight.**
   - Input: open the page at 640 by 320, which is the vibrato ticket's smaller phone on its side.
   - Right: the holes and the whole factory chart are in sight, as README.md says the owner has settled.
   - Seen: hole 3's G4 is wholly off the screen, at 324 to 355 pixels down. It's the same at 568 by 320.
     At 844 by 340, as under a browser's bar, half of it is cut off.
2. **On a narrow phone, a long readout covers the picture and loses its last word.**
   - Input: at 320 by 640, press Record. Hold the cover's "4 holes" band over hole 2, with the Bend and
     Vibrato pads.
   - Right: the readout can be read, and ends with ", vibrato", as the ticket asks.
   - Seen: it takes five lines. The first lies over the picture, and the left hand hides all but "vibr"
     of the last. Even B♭4 alone, with Vibrato, takes four lines and touches both. At 360 wide it fits.
3. **The button on the notice of a failed save can hardly be read.**
   - Input: with the browser's storage full or blocked, save a riff.
   - Right: "Dismiss" is as legible as the page's other buttons.
   - Seen: it's near black on dark blue, a contrast of about 1.5 to 1. The warning itself is plain.

### For the owner to decide

1. **Half of the reeds have no vibrato in their pitch.** This is README.md's open question. Hold F and V
   on hole 4: C5 stays within a cent, and only its loudness pulses. In the chord draw 6–7, A5 dips and B5
   doesn't. The ticket asks for the dip in whatever is played, and SPEC.md forbids only a *bend* to pass
   the lower reed. Should every reed dip?
2. **The echo changes how deep the vibrato is.** The ticket asks for about 70% of the level, and leaves
   out the echo only for pitches. At the speakers, case 1's D5 falls to 81% of its steady level, and case
   2's cupped E6 swings from 50% to 112%. Most other rungs fall to between 65% and 78%. Is 70% before the
   echo enough?
3. **Show me slides into a note that follows a different bend, even on another hole.** Save `-3''' -2:1`.
   The G4 starts more than a semitone flat, and takes about 80 of its 208 ms to come within 30 cents.
   README.md's rule is that each note is played at its saved pitch. Should a new hole start in tune?
4. **A slip that's too short to be a step still splits a recorded note.** Record, hold draw 4 for 1,250
   ms, and brush S for 15 ms halfway. The take is `−4 −4`, where one long note would be `−4:6`. Such a
   slip doesn't split a rest. Should it leave a note whole too?
