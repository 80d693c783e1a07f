#!/usr/bin/env node
// Measures the built page with the browser's text enlarged, which a page test can't do.
import assert from "node:assert/strict";
import { ask, call, click, clickAt, close, eventually, inPage, openTab, typeRiff } from "./support/chromium.mjs";

// This runs in the page, and leaves the ways to measure it there.
function addRulers() {
  const box = element => element.getBoundingClientRect();
  const all = selector => [...document.querySelectorAll(selector)];

  // The box of an element's letters, without the font's own room above and below them.
  function letters(element) {
    const range = new Range();
    range.selectNodeContents(element);
    const { x, y, width, height } = box(range);
    const spare = Math.max(range.getClientRects()[0].height - parseFloat(getComputedStyle(element).fontSize), 0);
    return new DOMRect(x, y + spare / 2, width, height - spare);
  }

  const isInside = (inner, outer) =>
    inner.left >= outer.left - 0.5 && inner.right <= outer.right + 0.5
    && inner.top >= outer.top - 0.5 && inner.bottom <= outer.bottom + 0.5;

  window.drawn = () => new Promise(requestAnimationFrame);
  window.buttons = () => JSON.stringify(all(".stepper button").map(box));

  window.choose = tuning => {
    const list = document.querySelector("[aria-label=Tuning]");
    list.value = tuning;
    for (const name of ["input", "change"]) list.dispatchEvent(new Event(name, { bubbles: true }));
    return drawn();
  };

  // What can't be read.
  window.hidden = () => {
    const rungs = all(".rung").filter(rung => {
      const note = rung.querySelector("b");
      return !isInside(box(rung), box(rung.closest(".ladder")))
        || !isInside(letters(note), box(rung))
        || letters(note).height < 12;
    });

    const list = document.querySelector("[aria-label='Blues key']");
    const { font, paddingLeft, paddingRight } = getComputedStyle(list);
    const pen = Object.assign(new OffscreenCanvas(1, 1).getContext("2d"), { font });
    const room = list.clientWidth - parseFloat(paddingLeft) - parseFloat(paddingRight);
    const keys = [...list.options].filter(key => pen.measureText(key.text).width > room);
    const spilled = all(".tile > *, .stepper b, .bends, .pad span")
      .filter(text => !isInside(letters(text), box(text.closest(".tile, b:not(.tile b), td, .pad"))));
    const cutOff = all(".changes, label small, .reeds, aside header")
      .filter(part => part.scrollHeight > part.clientHeight + 1 || part.scrollWidth > part.clientWidth);
    return [...rungs, ...keys, ...spilled, ...cutOff].map(element => element.textContent).join();
  };

  // The page hears this as it would a change in another tab.
  window.store = (key, value) => {
    const newValue = JSON.stringify(value);
    localStorage.setItem(key, newValue);
    dispatchEvent(new StorageEvent("storage", { key, newValue, storageArea: localStorage }));
    return drawn();
  };

  // A phone's page that's too wide takes its toasts beyond the screen.
  window.pressableUndos = (width, height) => all(".toast button:not(.toast-dismiss)").filter(undo => {
    const { x, y, right, bottom } = box(undo);
    return isInside(box(undo), new DOMRect(0, 0, width, height))
      && document.elementFromPoint((x + right) / 2, (y + bottom) / 2) === undo;
  }).length;
}

async function openBench(screen) {
  await openTab({ script: addRulers, screen });
  assert.equal(await ask("getComputedStyle(document.documentElement).fontSize"), `${screen.text}px`);

  // Painting the moving picture would take half of the time.
  await call("Emulation.setEmulatedMedia", { features: [{ name: "prefers-reduced-motion", value: "reduce" }] });
  await click("Retune");
  await eventually("document.querySelectorAll('.stepper button').length", count => count === 40, "the table");
}

async function clicksTwiceOnOneReed(screen, tuning) {
  await openBench(screen);
  const spot = await inPage(async tuning => {
    await choose(tuning);
    const button = document.querySelector("[aria-label='Raise draw 3']");
    button.scrollIntoView({ block: "center", behavior: "instant" });
    const { x, y, width, height } = button.getBoundingClientRect();
    return { x: x + width / 2 - visualViewport.offsetLeft, y: y + height / 2 - visualViewport.offsetTop };
  }, tuning);

  const before = await ask("buttons()");
  for (const _ of [1, 2]) {
    await clickAt(spot);
    await inPage(() => drawn());
  }

  const retuned = await ask("[...document.querySelectorAll('.retuned')].map(reed => reed.textContent).join()");
  assert.deepEqual(
    { ...screen, retuned, hasMoved: await ask("buttons()") !== before, hidden: await ask("hidden()") },
    { ...screen, retuned: tuning === "country" ? "D♭5,F♯5" : "D♭5", hasMoved: false, hidden: "" },
  );
}

// These are reed_table.tests' extremes: the longest ladders, the shortest, and the most to say of
// what's gained and lost. Then come the named tunings, each of which has its own hint.
const extremes = [
  { blow: [-4, -4, -4, -4, -4, -4, 4, 4, 4, 4], draw: [4, 4, 4, 4, 4, 4, -4, -4, -4, -4] },
  { blow: [2, 3, 4, 2, 1, 2, -1, -2, -2, -3] },
  { blow: [-4, -1, 0, 2, -1, 3, -2, -2, 1, 4], draw: [-2, -2, -4, 4, 1, 3, 2, -3, 2, 2] },
];

const named = ["paddy", "country", "natural_minor", "power_bender", "richter"];

// The same tunings are drawn on every run.
let seed = 1;
const below = limit => (seed = seed * 48271 % 2147483647) % limit;
const shifts = () => Array.from({ length: 10 }, () => below(9) - 4);

async function keepsItsLayout(screen) {
  await openBench(screen);
  const harps = [...extremes, ...[1, 2, 3].map(() => ({ blow: shifts(), draw: shifts() }))];
  const faults = await inPage(async (harps, named, root, { width, height }) => {
    const faults = [];
    scrollTo({ top: root % 2 * 9999, behavior: "instant" });
    const start = buttons();
    function look(tuning) {
      if (buttons() !== start) faults.push(`${tuning} moves the buttons`);
      if (hidden()) faults.push(`${tuning} hides ${hidden()}`);
    }

    for (const key of [3, root]) {
      store("root", key);
      for (const harp of harps) {
        await store("harp", harp);
        look(`${JSON.stringify(harp)} in key ${key}`);
      }
    }

    for (const tuning of named) {
      await choose(tuning);
      look(tuning);
    }

    // Each of these replaces the player's own tuning, and so adds an Undo.
    for (let undos = 1; undos <= 12; undos++) {
      store("harp", { set_aside: harps[0] });
      document.querySelector("[aria-label='Raise draw 3']").click();
      await drawn();
      for (const motion of document.querySelector(".toasts").getAnimations({ subtree: true })) motion.finish();
      if (pressableUndos(width, height) !== undos) faults.push(`one of ${undos} Undos is out of reach`);
    }

    return faults;
  }, harps, named, below(12), screen);

  assert.deepEqual({ ...screen, faults: faults.slice(0, 3) }, { ...screen, faults: [] });
}

// No other panel may be too wide either, since an Undo outlasts a change of panel.
async function keepsUndoInReach(screen) {
  await openBench(screen);
  await click("Songbook");
  await typeRiff("W".repeat(140), "4");
  for (const button of ["Save", "Delete"]) await click(button);
  for (const button of ["Record", "Stop", "New riff", "Learn", "How to play"]) {
    await click(button);
    await inPage(() => drawn());
    await eventually(`pressableUndos(${screen.width}, ${screen.height})`, count => count === 1, `an Undo after ${button}`);
  }
}

try {
  await clicksTwiceOnOneReed({ width: 1280, height: 800, text: 24 }, "country");
  await clicksTwiceOnOneReed({ width: 360, height: 740, text: 20, hasTouch: true }, "country");
  await clicksTwiceOnOneReed({ width: 390, height: 844, text: 24, hasTouch: true }, "country");
  await clicksTwiceOnOneReed({ width: 1280, height: 800, text: 32 }, "richter");
  await keepsUndoInReach({ width: 320, height: 568, text: 32, hasTouch: true });
  for (const text of [16, 18, 20, 24, 32]) {
    for (const [width, height] of [[320, 568], [390, 844], [568, 320], [768, 1024]]) {
      await keepsItsLayout({ width, height, text, hasTouch: true });
    }

    for (const [width, height] of [[1000, 600], [1280, 800]]) await keepsItsLayout({ width, height, text });
  }
} finally {
  await close();
}
