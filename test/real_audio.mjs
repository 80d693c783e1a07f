#!/usr/bin/env node
// Opens the built page in Chromium, plays it, and measures what reaches the speakers.
// The page tests stop at the Speakers port, so only a script can test the audio thread itself.
import assert from "node:assert/strict";
import { setTimeout as sleep } from "node:timers/promises";
import {
  ask, click, close, eventually, fingerOn, keyDown, keyUp, listsRiffs, openTab, press, touch, typeRiff,
} from "./support/chromium.mjs";
import { tapTheSpeakers } from "./support/listening.mjs";

const hear = hertz =>
  eventually("window.loudest?.()", heard => Math.abs(heard - hertz) < 4, `${hertz} Hz`);

// The compartment's echo blurs a pitch that moves, so the exact dip is left to vibrato.tests.
const hearSwing = (hertz, isRight, what) =>
  eventually(`swing(${hertz})`, heard => isRight(...JSON.parse(heard)), what);

// A note that's this loud, in decibels, is plainly audible.
const audible = -35;

// The harmonic is measured against its note, and only while that's audible.
const hearThirdHarmonic = (hertz, isRight, what) => eventually(
  `level(${hertz}) > ${audible} ? level(${3 * hertz}) - level(${hertz}) : "no note"`,
  isRight,
  what,
);

// The mouth starts on hole 4, which draws a D, bends to a D flat and blows a C.
async function playsPulsesAndBends() {
  const isSteady = (low, high) => low > -3 && high < 3;
  await keyDown("d");
  await hear(587.3);
  await hearSwing(587.3, isSteady, "a steady note");
  await keyDown("v");
  await hearSwing(587.3, (low, high) => low > -40 && low < -20 && Math.abs(high) < 10, "a vibrato");
  await keyUp("v");
  await hearSwing(587.3, isSteady, "a note that's steady again");
  await keyDown("s");
  await hear(554.4);
  await keyUp("d");
  await keyDown("f");
  await hear(523.3);
  await keyUp("f");
  await hear(0);
}

// Draw 4 is retuned while it's bent, and then blow 4 is raised until it stops that bend.
async function retunesABentNote() {
  for (const key of "sd") await keyDown(key);
  await hear(554.4);
  await click("Retune");
  await click("Raise draw 4");
  await hear(587.3);
  await click("Raise blow 4");
  await click("Raise blow 4");
  await hear(604.5);
}

// Blow 10 bends to a B. Cupping takes away its third harmonic, and not the note.
async function cupsAHighNoteAndAChord() {
  for (let hole = 4; hole < 10; hole++) await press("ArrowRight");
  for (const key of "sf") await keyDown(key);
  await hear(1975.5);
  await hearThirdHarmonic(1975.5, decibels => decibels > -35, "an open note");
  await keyDown("a");
  await hearThirdHarmonic(1975.5, decibels => decibels < -42, "a cupped note");

  // A wider mouth takes in hole 9, which is bent too.
  await press("ArrowUp");
  await eventually("Math.min(level(1480), level(1975.5))", level => level > audible, "a bent chord");
}

// One finger holds hole 3's B flat while another taps hole 6's G, until the window loses the focus.
async function shakesWithTwoFingers() {
  const [first, second] = [await fingerOn(1, 3, 1), await fingerOn(2, 6, 2)];
  await touch("touchStart", first);
  await hear(466.2);
  await touch("touchStart", first, second);
  await hear(784.0);
  await touch("touchEnd", second);
  await hear(466.2);
  await touch("touchStart", first, second);
  await hear(784.0);
  await ask("window.dispatchEvent(new Event('blur'))");
  await hear(0);
  await touch("touchEnd", second);
  await sleep(500);
  assert.equal(await ask("loudest()"), 0);
}

// The longest riff there can be is shown at its own pitches, though hole 4 has been retuned.
async function showsARiffAndRecordsATake() {
  for (const button of ["Retune", "Raise draw 4", "Raise blow 4", "Raise blow 4", "Songbook"]) await click(button);
  await typeRiff("Long", "D5:6 .:6 -3':6 " + "-78910:99 ".repeat(197));
  await click("Save");
  await hear(0);
  await click("Show me");
  for (const hertz of [587.3, 0, 466.2]) await hear(hertz);

  // A take is timed by the real clock.
  await click("Record");
  for (let hole = 4; hole < 6; hole++) await press("ArrowRight");
  await keyDown("f");
  await hear(784.0);
  await keyUp("f");
  await click("Stop");
  await listsRiffs("Long", "Take 1");
}

const parts = [
  playsPulsesAndBends, retunesABentNote, cupsAHighNoteAndAChord, shakesWithTwoFingers, showsARiffAndRecordsATake,
];

try {
  for (const part of parts) {
    // Each has a new browser, where a first key starts the sound.
    await openTab({ script: tapTheSpeakers, screen: { width: 1280, height: 800 } });
    await press("a");
    await part();
  }
} finally {
  await close();
}
