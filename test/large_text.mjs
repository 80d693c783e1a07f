#!/usr/bin/env node
// Measures the built page with the browser's text enlarged, which a page test can't do.
import assert from "node:assert/strict";
import { ask, click, clickAt, close, eventually, inPage, openTab } from "./support/chromium.mjs";

// This runs in the page, and leaves the ways to measure it there.
function addRulers() {
  const box = element => element.getBoundingClientRect();
  const all = selector => [...document.querySelectorAll(selector)];

  // The box of an element's letters, which are taken to be as tall as their size.
  function letters(element) {
    const range = new Range();
    range.selectNodeContents(element);
    const { x, y, width, height } = box(range);
    const size = parseFloat(getComputedStyle(element).fontSize);
    return new DOMRect(x, y + (height - size) / 2, width, size);
  }

  const isInside = (inner, outer) =>
    inner.left >= outer.left - 0.5 && inner.right <= outer.right + 0.5
    && inner.top >= outer.top - 0.5 && inner.bottom <= outer.bottom + 0.5;

  window.drawn = () => new Promise(requestAnimationFrame);
  window.buttons = () => JSON.stringify(all(".stepper button").map(box));

  // What can't be read.
  window.hidden = () => {
    const rungs = all(".rung").filter(rung => {
      const note = rung.querySelector("b");
      return !isInside(box(rung), box(rung.closest(".ladder")))
        || !isInside(letters(note), box(rung))
        || letters(note).height < 12;
    });

    const list = document.querySelector("[aria-label='Blues key']");
    const { font, paddingLeft, paddingRight } = getComputedStyle(list);
    const pen = Object.assign(new OffscreenCanvas(1, 1).getContext("2d"), { font });
    const room = list.clientWidth - parseFloat(paddingLeft) - parseFloat(paddingRight);
    const keys = [...list.options].filter(key => pen.measureText(key.text).width > room);
    return [...rungs, ...keys].map(element => element.textContent).join();
  };
}

async function openBench(screen) {
  await openTab({ script: addRulers, screen });
  assert.equal(await ask("getComputedStyle(document.documentElement).fontSize"), `${screen.text}px`);
  await click("Retune");
  await eventually("document.querySelectorAll('.stepper button').length", count => count === 40, "the table");
}

async function clicksTwiceOnOneReed(screen, tuning) {
  await openBench(screen);
  const spot = await inPage(async tuning => {
    const list = document.querySelector("[aria-label=Tuning]");
    list.value = tuning;
    for (const name of ["input", "change"]) list.dispatchEvent(new Event(name, { bubbles: true }));
    await drawn();
    const button = document.querySelector("[aria-label='Raise draw 3']");
    button.scrollIntoView({ block: "center", behavior: "instant" });
    const { x, y, width, height } = button.getBoundingClientRect();
    return { x: x + width / 2 - visualViewport.offsetLeft, y: y + height / 2 - visualViewport.offsetTop };
  }, tuning);

  const before = await ask("buttons()");
  for (const _ of [1, 2]) {
    await clickAt(spot);
    await inPage(() => drawn());
  }

  const retuned = await ask("[...document.querySelectorAll('.retuned')].map(reed => reed.textContent).join()");
  assert.deepEqual(
    { ...screen, retuned, hasMoved: await ask("buttons()") !== before, hidden: await ask("hidden()") },
    { ...screen, retuned: tuning === "country" ? "D♭5,F♯5" : "D♭5", hasMoved: false, hidden: "" },
  );
}

try {
  await clicksTwiceOnOneReed({ width: 1280, height: 800, text: 24 }, "country");
  await clicksTwiceOnOneReed({ width: 360, height: 740, text: 20, hasTouch: true }, "country");
  await clicksTwiceOnOneReed({ width: 390, height: 844, text: 24, hasTouch: true }, "country");
  await clicksTwiceOnOneReed({ width: 1280, height: 800, text: 32 }, "richter");
} finally {
  await close();
}
