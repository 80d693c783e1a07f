#!/usr/bin/env node
// Opens the built page in Chromium, plays it, and measures what reaches the speakers.
// The page tests stop at the Speakers port, so this is the only test of the audio thread itself.
import assert from "node:assert/strict";
import { setTimeout as sleep } from "node:timers/promises";
import {
  ask, call, click, close, eventually, fingerOn, key, openTab, touch, typeRiff, useTab,
} from "./support/chromium.mjs";

async function arrow(way) {
  for (const type of ["keyDown", "keyUp"]) {
    await call("Input.dispatchKeyEvent", { type, key: `Arrow${way}`, code: `Arrow${way}` });
  }
}

const listsRiffs = names => eventually(
  `[...document.querySelectorAll(".songs li")].map(riff => riff.textContent).sort().join()`,
  listed => listed === names,
  names,
);

// This runs in the page. `loudest` gives the loudest frequency in the harmonica's range, or 0 for
// none, and `level` gives the decibels at one frequency.
function tapTheSpeakers() {
  const connect = AudioNode.prototype.connect;
  AudioNode.prototype.connect = function (target) {
    const tap = new AnalyserNode(this.context, { fftSize: 16384, smoothingTimeConstant: 0 });
    connect.call(this, tap);
    const step = this.context.sampleRate / tap.fftSize;
    const spectrum = () => {
      const levels = new Float32Array(tap.frequencyBinCount);
      tap.getFloatFrequencyData(levels);
      return levels;
    };
    window.level = hertz => spectrum()[Math.round(hertz / step)];
    window.loudest = () => {
      const heard = spectrum().fill(-Infinity, 0, Math.round(250 / step));
      const peak = Math.max(...heard);
      return peak < -50 ? 0 : heard.indexOf(peak) * step;
    };
    // The lowest and the highest pitch of a note in the last third of a second, in cents from `hertz`.
    window.swing = hertz => {
      const wave = new Float32Array(tap.fftSize);
      tap.getFloatTimeDomainData(wave);
      const [turn, size, gap] = [2 * Math.PI * hertz / this.context.sampleRate, 1536, 256];
      const phaseAt = start => {
        let [x, y] = [0, 0];
        for (let i = 0; i < size; i++) {
          const sample = wave[start + i] * (1 - Math.cos(2 * Math.PI * i / size));
          x += sample * Math.cos(turn * (start + i));
          y -= sample * Math.sin(turn * (start + i));
        }
        return Math.atan2(y, x);
      };
      const cents = [];
      for (let start = 0; start + gap + size <= wave.length; start += gap) {
        const gained = phaseAt(start + gap) - phaseAt(start);
        cents.push(1200 * Math.log2(1 + Math.atan2(Math.sin(gained), Math.cos(gained)) / (gap * turn)));
      }
      return JSON.stringify([Math.min(...cents), Math.max(...cents)]);
    };
    return connect.call(this, target);
  };
}

const hear = hertz =>
  eventually("window.loudest?.()", heard => Math.abs(heard - hertz) < 4, `${hertz} Hz`);

// The compartment's echo blurs a pitch that moves, so the exact dip is left to vibrato.tests.
const hearSwing = (hertz, isRight, what) =>
  eventually(`swing(${hertz})`, heard => isRight(...JSON.parse(heard)), what);

// A note that's this loud, in decibels, is plainly audible.
const audible = -35;

// The harmonic is measured against its note, and only while that's audible.
const hearThirdHarmonic = (hertz, isRight, what) => eventually(
  `level(${hertz}) > ${audible} ? level(${3 * hertz}) - level(${hertz}) : "no note"`,
  isRight,
  what,
);

const openTappedTab = () => openTab({ script: tapTheSpeakers });

try {
  const firstTab = await openTappedTab();

  // The mouth starts on hole 4, which draws a D, bends to a D flat and blows a C.
  await key("keyDown", "d");
  await hear(587.3);
  const isSteady = (low, high) => low > -3 && high < 3;
  await hearSwing(587.3, isSteady, "a steady note");
  await key("keyDown", "v");
  await hearSwing(587.3, (low, high) => low > -40 && low < -20 && Math.abs(high) < 10, "a vibrato");
  await key("keyUp", "v");
  await hearSwing(587.3, isSteady, "a note that's steady again");
  await key("keyDown", "s");
  await hear(554.4);
  await key("keyUp", "d");
  await key("keyDown", "f");
  await hear(523.3);
  await key("keyUp", "f");
  await hear(0);

  // Draw 4 is retuned while it's bent, and then blow 4 is raised until it stops that bend.
  await key("keyDown", "d");
  await hear(554.4);
  await click("Retune");
  await click("Raise draw 4");
  await hear(587.3);
  await click("Raise blow 4");
  await click("Raise blow 4");
  await hear(604.5);
  await key("keyUp", "d");

  // Blow 10 bends to a B. Cupping takes away its third harmonic, and not the note.
  for (let hole = 4; hole < 10; hole++) await arrow("Right");
  await key("keyDown", "f");
  await hear(1975.5);
  await hearThirdHarmonic(1975.5, decibels => decibels > -35, "an open note");
  await key("keyDown", "a");
  await hearThirdHarmonic(1975.5, decibels => decibels < -42, "a cupped note");

  // A wider mouth takes in hole 9, which is bent too.
  await arrow("Up");
  await eventually("Math.min(level(1480), level(1975.5))", level => level > audible, "a bent chord");
  for (const letter of "asf") await key("keyUp", letter);

  // One finger holds hole 3's B flat while another taps hole 6's G, until the window loses the focus.
  await ask("document.querySelector('.chart').scrollIntoView()");
  const [first, second] = [await fingerOn(1, 3, 1), await fingerOn(2, 6, 2)];
  await touch("touchStart", first);
  await hear(466.2);
  await touch("touchStart", first, second);
  await hear(784.0);
  await touch("touchEnd", second);
  await hear(466.2);
  await touch("touchStart", first, second);
  await hear(784.0);
  await ask("window.dispatchEvent(new Event('blur'))");
  await hear(0);
  await touch("touchEnd", second);
  await sleep(500);
  assert.equal(await ask("loudest()"), 0);

  // The longest riff there can be is shown at its own pitches, though hole 4 has been retuned.
  await click("Songbook");
  await typeRiff("Long", "D5:6 .:6 -3':6 " + "-78910:99 ".repeat(197));
  await click("Save");
  await click("Show me");
  for (const hertz of [587.3, 0, 466.2]) await hear(hertz);

  // A take is timed by the real clock.
  await click("Record");
  await key("keyDown", "f");
  await hear(784.0);
  await key("keyUp", "f");
  await click("Stop");
  await listsRiffs("Long,Take 1");

  // Two tabs save at one instant, before either can hear of the other.
  await typeRiff("One", "4");
  const secondTab = await openTappedTab();
  await click("Songbook");
  await typeRiff("Two", "5");
  const instant = Date.now() + 2500;
  for (const tab of [firstTab, secondTab]) {
    useTab(tab);
    await ask(`setTimeout(() => {
      while (Date.now() < ${instant});
      document.querySelector("form").requestSubmit();
    }, 500)`);
  }
  for (const tab of [firstTab, secondTab]) {
    useTab(tab);
    await listsRiffs("Long,One,Take 1,Two");
  }
  await openTappedTab();
  await click("Songbook");
  await listsRiffs("Long,One,Take 1,Two");
} finally {
  await close();
}
