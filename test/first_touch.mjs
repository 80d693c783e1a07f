#!/usr/bin/env node
// Tries a visit's first touch in the built page, since only a real browser holds its sound back.
import assert from "node:assert/strict";
import { setTimeout as sleep } from "node:timers/promises";
import { ask, call, clickAt, close, eventually, fingerOn, openTab, press, touch } from "./support/chromium.mjs";
import { tapTheSpeakers } from "./support/listening.mjs";

const phone = { width: 390, height: 844, hasTouch: true };
const laptop = { width: 1280, height: 800 };

const readout = "document.querySelector('.now').innerText";
const rungs = "JSON.stringify([...document.querySelectorAll('.rung')].map(rung => rung.getBoundingClientRect()))";
const says = words => eventually(readout, shown => shown === words, words);

const hearsNote = () => eventually("isHeard()", isHeard => isHeard, "a note");

const middleOf = async selector => {
  const { x, y, width, height } = JSON.parse(await ask(`JSON.stringify(document.querySelector("${selector}").getBoundingClientRect())`));
  return { id: 2, x: x + width / 2, y: y + height / 2 };
};

async function drag(finger, pixels, ending = "touchEnd") {
  await touch("touchStart", finger);
  for (let step = 1; step <= 4 && pixels; step++) await touch("touchMove", { ...finger, y: finger.y + pixels * step / 4 });
  await touch(ending);
}

// The things that a visitor might do first. The browser allows sound after only some of them.
const openings = {
  "a tap on the picture": async () => drag(await middleOf(".view"), 0),
  "a tap on a pad": async () => drag(await middleOf(".pad"), 0),
  "a tap on a button": async () => drag(await middleOf(".switch"), 0),
  "a slide down a ladder": async () => drag(await fingerOn(1, 3, 0), 60),
  "a scroll": async () => drag(await middleOf(".view"), -80),
  "an interrupted touch": async () => drag(await fingerOn(1, 3, 0), 0, "touchCancel"),
  "a click": async () => clickAt(await middleOf(".view")),
  "D": () => press("d"),
  "X": () => press("x"),
  "an arrow": () => press("ArrowRight"),
  "Tab": () => press("Tab"),
  "Escape": () => press("Escape"),
};

// Whatever came first, a held note is either heard and named, or the readout says why not.
async function explainsAnySilence(opening) {
  await openTab({ script: tapTheSpeakers, screen: phone });
  await openings[opening]();
  await sleep(300);
  const isAllowed = await ask("navigator.userActivation.hasBeenActive");
  await eventually(readout, words => (words === "Tap once for sound") !== isAllowed, `other words after ${opening}`);
  await touch("touchStart", await fingerOn(1, 4, 2));
  await (isAllowed ? hearsNote() : sleep(300));
  assert.deepEqual(
    [opening, await ask(readout), await ask("isHeard()")],
    [opening, isAllowed ? "C5 blow 4" : "Tap once for sound", isAllowed],
  );
}

async function asksForATapUntilAFingerLifts() {
  await openTab({ script: tapTheSpeakers, screen: phone });
  const [before, c5] = [await ask(rungs), await fingerOn(1, 4, 2)];
  assert.equal(await ask(readout), "Tap once for sound");
  await touch("touchStart", c5);
  await sleep(2000);
  assert.deepEqual([await ask(readout), await ask("isHeard()")], ["Tap once for sound", false]);
  assert.equal(await ask("document.querySelector('.riff .played b').textContent"), "4 ");
  await touch("touchEnd", c5);
  await says("Press a note, or hold Draw or Blow.");
  assert.equal(await ask(rungs), before);
  await touch("touchStart", c5);
  await hearsNote();
  await says("C5 blow 4");
}

async function hearsAMouseAtOnce() {
  await openTab({ script: tapTheSpeakers, screen: laptop });
  assert.equal(await ask(readout), "Press a note, or hold Draw or Blow.");
  const { x, y } = await fingerOn(1, 4, 2);
  await call("Input.dispatchMouseEvent", { type: "mousePressed", x, y, button: "left", clickCount: 1 });
  await says("C5 blow 4");
  await hearsNote();
}

try {
  for (const opening in openings) await explainsAnySilence(opening);
  await asksForATapUntilAFingerLifts();
  await hearsAMouseAtOnce();
} finally {
  await close();
}
