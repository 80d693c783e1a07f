#!/usr/bin/env node
// Saves riffs in two tabs of the built page at one instant, before either can hear of the other.
// A page test can't, since its tabs take turns.
import { setTimeout as sleep } from "node:timers/promises";
import { ask, click, close, keyDown, keyUp, listsRiffs, openTab, typeRiff, useTab } from "./support/chromium.mjs";

async function openSongbook() {
  const tab = await openTab();
  await click("Songbook");
  return tab;
}

// These mustn't be lost either. One is the longest riff there can be, and the other is a take.
async function saveEarlierRiffs() {
  await typeRiff("Long", "-78910:99 ".repeat(200));
  await click("Save");
  await click("Record");
  await keyDown("f");
  await sleep(1000);
  await keyUp("f");
  await click("Stop");
  await listsRiffs("Long", "Take 1");
}

async function saveAtOneInstant(tabs) {
  const instant = Date.now() + 2500;
  for (const tab of tabs) {
    useTab(tab);
    await ask(`setTimeout(() => {
      while (Date.now() < ${instant});
      document.querySelector("form").requestSubmit();
    }, 500)`);
  }
}

try {
  const first = await openSongbook();
  await saveEarlierRiffs();
  await typeRiff("One", "4");
  const second = await openSongbook();
  await typeRiff("Two", "5");
  await saveAtOneInstant([first, second]);
  for (const tab of [first, second]) {
    useTab(tab);
    await listsRiffs("Long", "One", "Take 1", "Two");
  }

  await openSongbook();
  await listsRiffs("Long", "One", "Take 1", "Two");
} finally {
  await close();
}
