// Serves the built page, and drives it in Chromium, for the scripts in test/.
import assert from "node:assert/strict";
import { spawn } from "node:child_process";
import { once } from "node:events";
import { existsSync, mkdtempSync, readFileSync, rmSync, writeFileSync } from "node:fs";
import { createServer } from "node:http";
import { tmpdir } from "node:os";
import { delimiter, extname, join } from "node:path";
import { setTimeout as sleep } from "node:timers/promises";

const chromium = process.env.CHROME_PATH ?? process.env.PATH.split(delimiter)
  .flatMap(folder => ["chromium", "google-chrome"].map(name => join(folder, name)))
  .find(existsSync);
if (!chromium) {
  writeFileSync(process.env.SKIP_FILE, "Chromium isn't installed.");
  process.exit(0);
}

const types = { ".html": "text/html", ".js": "text/javascript", ".css": "text/css" };
const server = createServer((request, response) => {
  const file = join(process.env.SITE, request.url === "/" ? "index.html" : request.url);
  if (!existsSync(file)) return response.writeHead(404).end();
  response.writeHead(200, { "content-type": types[extname(file)] ?? "" }).end(readFileSync(file));
}).listen(0, "127.0.0.1");

const profile = mkdtempSync(join(tmpdir(), "harmonica-"));
const browser = spawn(
  chromium,
  ["--headless", "--no-sandbox", "--mute-audio", "--remote-debugging-pipe", `--user-data-dir=${profile}`],
  { stdio: ["ignore", "ignore", "ignore", "pipe", "pipe"], timeout: 240_000 },
);

// The debugging protocol is JSON, with a zero byte after each message.
const replies = [];
let unread = "";
let sessionId;
let context;
browser.stdio[4].on("data", bytes => {
  const messages = (unread + bytes).split("\0");
  unread = messages.pop();
  for (const { id, result } of messages.map(text => JSON.parse(text))) replies[id]?.(result);
});

export const call = (method, params) => new Promise(resolve => {
  const id = replies.push(resolve) - 1;
  browser.stdio[3].write(JSON.stringify({ id, method, params, sessionId }) + "\0");
});

export const ask = async expression => (await call("Runtime.evaluate", { expression })).result?.value;

// Calls a function in the page, and waits for its answer.
export async function inPage(fn, ...args) {
  const { result, exceptionDetails } = await call("Runtime.evaluate", {
    expression: `(${fn})(...${JSON.stringify(args)})`, awaitPromise: true, returnByValue: true,
  });
  assert.equal(exceptionDetails, undefined, result.description);
  return result.value;
}

export async function clickAt({ x, y }) {
  for (const type of ["mousePressed", "mouseReleased"]) {
    await call("Input.dispatchMouseEvent", { type, x, y, button: "left", clickCount: 1 });
  }
}

const keyCodes = { Tab: 9, Escape: 27, ArrowUp: 38, ArrowRight: 39 };

// A key is a small letter, or one of those names.
function sendKey(type, key) {
  const [code, windowsVirtualKeyCode] = key in keyCodes
    ? [key, keyCodes[key]]
    : [`Key${key.toUpperCase()}`, key.toUpperCase().charCodeAt(0)];
  return call("Input.dispatchKeyEvent", { type, key, code, windowsVirtualKeyCode });
}

export const keyDown = key => sendKey("keyDown", key);
export const keyUp = key => sendKey("keyUp", key);

export async function press(key) {
  await keyDown(key);
  await keyUp(key);
}

// A touchStart lists every finger that's down, and a touchEnd lists those that lift.
export const touch = (type, ...touchPoints) => call("Input.dispatchTouchEvent", { type, touchPoints });

// A finger on the top pixel of a rung.
export async function fingerOn(id, hole, rung) {
  const { x, y, width } = JSON.parse(await ask(`JSON.stringify(
    document.querySelectorAll("ol[aria-label='Hole ${hole}'] li")[${rung}].getBoundingClientRect())`));
  return { id, x: x + width / 2, y: y + 0.5 };
}

// This waits for the button to be drawn.
export const click = label => eventually(
  `[...document.querySelectorAll("button")]
    .filter(button => (button.ariaLabel ?? button.textContent.trim()) === "${label}")
    .map(button => button.click()).length`,
  count => count === 1,
  `one ${label} button`,
);

// Opens the form for a new riff, and fills it in.
export async function typeRiff(name, tab) {
  await click("New riff");
  for (const [field, text] of [["input", name], ["textarea", tab]]) {
    await eventually(`document.querySelector("form ${field}")?.focus() ?? document.activeElement.localName`,
      focused => focused === field, `the riff's ${field}`);
    await call("Input.insertText", { text });
  }
}

// Waits for the songbook to list just these riffs, which are given in alphabetical order.
export const listsRiffs = (...names) => eventually(
  `[...document.querySelectorAll(".songs li")].map(riff => riff.textContent).sort().join()`,
  listed => listed === names.join(),
  names.join(),
);

export async function eventually(expression, isRight, what) {
  let value;
  for (let tries = 0; tries < 150; tries++) {
    value = await ask(expression);
    if (isRight(value)) return;
    await sleep(100);
  }
  assert.fail(`expected ${what}, and got ${value}`);
}

// Later calls go to the new tab. `script` is a function that runs in it before the page does. A tab
// that's given a `screen` is in a new browser, which takes the place of the last such one.
export async function openTab({ script, screen } = {}) {
  sessionId = undefined;
  if (context) await call("Target.disposeBrowserContext", context);
  context = screen && await call("Target.createBrowserContext");
  const { targetId } = await call("Target.createTarget", { url: "about:blank", ...context });
  ({ sessionId } = await call("Target.attachToTarget", { targetId, flatten: true }));
  await call("Page.enable");
  if (screen) {
    const { width, height, hasTouch = false, text = 16 } = screen;
    await call("Emulation.setDeviceMetricsOverride", { width, height, deviceScaleFactor: 1, mobile: hasTouch });
    await call("Emulation.setTouchEmulationEnabled", { enabled: hasTouch, maxTouchPoints: 5 });
    await call("Page.setFontSizes", { fontSizes: { standard: text } });
  }
  if (script) await call("Page.addScriptToEvaluateOnNewDocument", { source: `(${script})()` });
  await call("Page.navigate", { url: `http://127.0.0.1:${server.address().port}/` });
  await eventually("document.querySelectorAll('.hole').length", count => count === 10, "ten holes");
  return sessionId;
}

export function useTab(tab) {
  sessionId = tab;
}

export async function close() {
  sessionId = undefined;
  call("Browser.close");
  await once(browser, "exit");
  server.close();
  rmSync(profile, { recursive: true, force: true, maxRetries: 10 });
}
