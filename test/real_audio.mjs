#!/usr/bin/env node
// Opens the built page in Chromium, plays it by its keys, and measures what reaches the speakers.
// The page tests stop at the Speakers port, so this is the only test of the audio thread itself.
import assert from "node:assert/strict";
import { spawn } from "node:child_process";
import { once } from "node:events";
import { existsSync, mkdtempSync, readFileSync, rmSync, writeFileSync } from "node:fs";
import { createServer } from "node:http";
import { tmpdir } from "node:os";
import { delimiter, extname, join } from "node:path";
import { setTimeout as sleep } from "node:timers/promises";

const chromium = process.env.CHROME_PATH ?? process.env.PATH.split(delimiter)
  .flatMap(folder => ["chromium", "google-chrome"].map(name => join(folder, name)))
  .find(existsSync);
if (!chromium) {
  writeFileSync(process.env.SKIP_FILE, "Chromium isn't installed.");
  process.exit(0);
}

const types = { ".html": "text/html", ".js": "text/javascript", ".css": "text/css" };
const server = createServer((request, response) => {
  const file = join(process.env.SITE, request.url === "/" ? "index.html" : request.url);
  if (!existsSync(file)) return response.writeHead(404).end();
  response.writeHead(200, { "content-type": types[extname(file)] ?? "" }).end(readFileSync(file));
}).listen(0, "127.0.0.1");

const profile = mkdtempSync(join(tmpdir(), "harmonica-"));
const browser = spawn(
  chromium,
  ["--headless", "--no-sandbox", "--mute-audio", "--remote-debugging-pipe", `--user-data-dir=${profile}`],
  { stdio: ["ignore", "ignore", "ignore", "pipe", "pipe"], timeout: 90_000 },
);

// The debugging protocol is JSON, with a zero byte after each message.
const replies = [];
let unread = "";
let sessionId;
browser.stdio[4].on("data", bytes => {
  const messages = (unread + bytes).split("\0");
  unread = messages.pop();
  for (const { id, result } of messages.map(text => JSON.parse(text))) replies[id]?.(result);
});

const call = (method, params) => new Promise(resolve => {
  const id = replies.push(resolve) - 1;
  browser.stdio[3].write(JSON.stringify({ id, method, params, sessionId }) + "\0");
});

const ask = async expression => (await call("Runtime.evaluate", { expression })).result?.value;

const key = (type, letter) =>
  call("Input.dispatchKeyEvent", { type, key: letter, code: `Key${letter.toUpperCase()}` });

// This runs in the page. It gives the loudest frequency in the harmonica's range, or 0 for none.
function tapTheSpeakers() {
  const connect = AudioNode.prototype.connect;
  AudioNode.prototype.connect = function (target) {
    const tap = new AnalyserNode(this.context, { fftSize: 16384, smoothingTimeConstant: 0 });
    connect.call(this, tap);
    window.loudest = () => {
      const levels = new Float32Array(tap.frequencyBinCount);
      tap.getFloatFrequencyData(levels);
      const step = this.context.sampleRate / tap.fftSize;
      const heard = levels.fill(-Infinity, 0, Math.round(250 / step));
      const peak = Math.max(...heard);
      return peak < -50 ? 0 : heard.indexOf(peak) * step;
    };
    return connect.call(this, target);
  };
}

async function eventually(expression, isRight, what) {
  let value;
  for (let tries = 0; tries < 150; tries++) {
    value = await ask(expression);
    if (isRight(value)) return;
    await sleep(100);
  }
  assert.fail(`expected ${what}, and got ${value}`);
}

const hear = hertz =>
  eventually("window.loudest?.()", heard => Math.abs(heard - hertz) < 4, `${hertz} Hz`);

try {
  const { targetId } = await call("Target.createTarget", { url: "about:blank" });
  ({ sessionId } = await call("Target.attachToTarget", { targetId, flatten: true }));
  await call("Page.enable");
  await call("Page.addScriptToEvaluateOnNewDocument", { source: `(${tapTheSpeakers})()` });
  await call("Page.navigate", { url: `http://127.0.0.1:${server.address().port}/` });
  await eventually("document.querySelectorAll('.hole').length", count => count === 10, "ten holes");

  // The mouth starts on hole 4, which draws a D, bends to a D flat and blows a C.
  await key("keyDown", "d");
  await hear(587.3);
  await key("keyDown", "s");
  await hear(554.4);
  await key("keyUp", "d");
  await key("keyDown", "f");
  await hear(523.3);
  await key("keyUp", "f");
  await hear(0);
} finally {
  sessionId = undefined;
  call("Browser.close");
  await once(browser, "exit");
  server.close();
  rmSync(profile, { recursive: true, force: true, maxRetries: 10 });
}
