#!/usr/bin/env node
// Tries a visit's first touch in the built page, since only a real browser holds its sound back.
import assert from "node:assert/strict";
import { setTimeout as sleep } from "node:timers/promises";
import { ask, call, close, eventually, fingerOn, openTab, touch } from "./support/chromium.mjs";

const phone = { width: 390, height: 844, hasTouch: true };
const laptop = { width: 1280, height: 800 };

const readout = "document.querySelector('.now').innerText";
const rungs = "JSON.stringify([...document.querySelectorAll('.rung')].map(rung => rung.getBoundingClientRect()))";
const says = words => eventually(readout, shown => shown === words, words);

// This runs in the page. `isHeard` is whether the speakers have a note now, and not just the rails.
function tapTheSpeakers() {
  const connect = AudioNode.prototype.connect;
  window.isHeard = () => false;
  AudioNode.prototype.connect = function (target) {
    const tap = connect.call(this, new AnalyserNode(this.context));
    const wave = new Float32Array(tap.fftSize);
    window.isHeard = () => (tap.getFloatTimeDomainData(wave), wave.some(sample => sample > 0.15));
    return connect.call(this, target);
  };
}

const hearsNote = () => eventually("isHeard()", isHeard => isHeard, "a note");

try {
  await openTab({ script: tapTheSpeakers, screen: phone });
  const [before, c5] = [await ask(rungs), await fingerOn(1, 4, 2)];
  assert.equal(await ask(readout), "Tap once for sound");
  await touch("touchStart", c5);
  await sleep(2000);
  assert.deepEqual([await ask(readout), await ask("isHeard()")], ["Tap once for sound", false]);
  assert.equal(await ask("document.querySelector('.riff .played b').textContent"), "4 ");
  await touch("touchEnd", c5);
  await says("Press a note, or hold Draw or Blow.");
  assert.equal(await ask(rungs), before);
  await touch("touchStart", c5);
  await hearsNote();
  await says("C5 blow 4");

  await openTab({ script: tapTheSpeakers, screen: laptop });
  assert.equal(await ask(readout), "Press a note, or hold Draw or Blow.");
  const { x, y } = await fingerOn(1, 4, 2);
  await call("Input.dispatchMouseEvent", { type: "mousePressed", x, y, button: "left", clickCount: 1 });
  assert.equal(await ask(readout), "C5 blow 4");
  await hearsNote();
} finally {
  await close();
}
