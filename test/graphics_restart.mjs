#!/usr/bin/env node
// Restarts Chromium's graphics under the built page, which a page test can't do. The GPU is a
// software one, and its process is crashed through DevTools.
import assert from "node:assert/strict";
import { spawn, spawnSync } from "node:child_process";
import { once } from "node:events";
import { mkdtempSync, readFileSync, rmSync, writeFileSync } from "node:fs";
import { createServer } from "node:http";
import { tmpdir } from "node:os";
import { extname, join } from "node:path";
import { setTimeout as sleep } from "node:timers/promises";
import { isDeepStrictEqual } from "node:util";

const { CHROME, CHROME_PATH, SITE, SKIP_FILE } = process.env;
const chromium = [CHROME, CHROME_PATH, "chromium", "chromium-browser", "google-chrome"]
  .find(name => name && spawnSync(name, ["--version"]).status === 0);

if (!chromium) {
  writeFileSync(SKIP_FILE, "Chromium wasn't found.");
  process.exit(0);
}

const types = { ".html": "text/html", ".js": "text/javascript", ".css": "text/css" };
const server = createServer((request, response) => {
  const { pathname } = new URL(request.url, "http://127.0.0.1");
  const file = join(SITE, pathname === "/" ? "index.html" : pathname);
  try {
    response.setHeader("content-type", types[extname(file)] ?? "application/octet-stream");
    response.end(readFileSync(file));
  } catch {
    response.writeHead(404).end();
  }
});

await once(server.listen(0, "127.0.0.1"), "listening");

const profile = mkdtempSync(join(tmpdir(), "graphics-restart-"));
const browser = spawn(chromium, [
  "--headless", "--no-sandbox", "--remote-debugging-pipe", `--user-data-dir=${profile}`,
  "--use-gl=angle", "--use-angle=swiftshader", "--enable-unsafe-swiftshader",
  "--ignore-gpu-blocklist", "--enable-gpu-rasterization", "--disable-gpu-process-crash-limit",
  "--force-prefers-reduced-motion", "--window-size=1000,700",
], { stdio: ["ignore", "ignore", "ignore", "pipe", "pipe"] });

const replies = new Map();
let lastId = 0, unread = "", sessionId;
browser.stdio[4].setEncoding("utf8").on("data", text => {
  const messages = (unread + text).split("\0");
  unread = messages.pop();
  for (const message of messages.map(it => JSON.parse(it))) replies.get(message.id)?.(message);
});

async function send(method, params = {}, sessionId) {
  const id = ++lastId;
  browser.stdio[3].write(JSON.stringify({ id, method, params, sessionId }) + "\0");
  const { result, error } = await new Promise(resolve => replies.set(id, resolve));
  assert.ifError(error);
  return result;
}

async function inPage(code, ...values) {
  const expression = `(${code})(...${JSON.stringify(values)})`;
  const options = { expression, returnByValue: true, awaitPromise: true };
  const reply = await send("Runtime.evaluate", options, sessionId);
  assert.ifError(reply.exceptionDetails);
  return reply.result.value;
}

// Tries a check until it passes, and gives its failure if it hasn't within half a minute.
async function eventually(check) {
  for (const deadline = Date.now() + 30_000; ; await sleep(250)) {
    try {
      return await check();
    } catch (failure) {
      if (Date.now() > deadline) throw failure;
    }
  }
}

const text = selector => inPage(it => document.querySelector(it).textContent, selector);

const click = label => eventually(() => inPage(
  it => [...document.querySelectorAll("button")].find(button => button.textContent === it).click(),
  label,
));

// The colors at points of a canvas, which are given as shares of its width and height. They're read
// from a copy, since Chromium takes a canvas that's often read off the GPU.
const colors = (selector, points) => inPage((selector, points) => (
  [...document.querySelectorAll(selector)].map(canvas => {
    const pen = new OffscreenCanvas(canvas.width, canvas.height).getContext("2d", { willReadFrequently: true });
    pen.drawImage(canvas, 0, 0);
    return points.map(([x, y]) => [...pen.getImageData(x * canvas.width, y * canvas.height, 1, 1).data]);
  })
), selector, points);

// Every canvas on the page, as the colors of a grid of points. With motion reduced they hold still.
function pictures() {
  const shares = Array.from({ length: 24 }, (_, step) => (step + 0.5) / 24);
  return colors("canvas", shares.flatMap(x => shares.map(y => [x, y])));
}

// Whatever pictures the screen has, each must come back as it was, and so must its words.
async function restartGraphics() {
  const before = await eventually(async () => {
    const first = await pictures();
    await sleep(500);
    assert.deepEqual(await pictures(), first, "the pictures are still changing");
    return first;
  });

  const words = await text("main");
  await inPage(() => {
    window.wasRestored = false;
    document.addEventListener("contextrestored", () => { window.wasRestored = true; }, true);
  });

  await send("Browser.crashGpuProcess");
  await eventually(async () => assert(await inPage(() => window.wasRestored), "no canvas was lost"));
  await eventually(async () => {
    const changed = (await pictures()).filter((picture, at) => !isDeepStrictEqual(picture, before[at]));
    assert.equal(changed.length, 0, `${changed.length} of ${before.length} pictures didn't come back`);
  });

  assert.equal(await text("main"), words);
}

// A map and its backdrop can come back a frame apart, and the ground is then painted a second time.
// That's up to Chromium, so this sends the later event itself.
async function restoreMapsLate() {
  const changedMaps = await inPage(async () => {
    const maps = [...document.querySelectorAll(".map")];
    const before = maps.map(map => map.toDataURL());
    for (const map of maps) map.dispatchEvent(new Event("contextrestored"));
    for (let frame = 0; frame < 10; frame++) await new Promise(requestAnimationFrame);
    return maps.filter((map, at) => map.toDataURL() !== before[at]).length;
  });

  assert.equal(changedMaps, 0, "painting the ground again changed a map");
}

async function expectWood(mapCount) {
  const [oakAtJ2, clayAtI4] = [[790 / 940, 132 / 700], [710 / 940, 280 / 700]];
  const maps = await colors(".map", [oakAtJ2, clayAtI4]);
  assert.equal(maps.length, mapCount);
  for (const [red, green, blue, opacity] of maps.flat()) {
    assert(opacity === 255 && red > green && red > blue, `no oak or clay: ${JSON.stringify(maps)}`);
  }
}

// The key has four trees and three soils, and there are three pigs.
async function expectKeyAndPortraits() {
  const middles = await colors(".legend canvas, .portrait canvas", [[0.5, 0.5]]);
  assert.deepEqual(middles.map(([color]) => color[3]), Array(10).fill(255));
}

async function play() {
  const url = `http://127.0.0.1:${server.address().port}/?wood=7`;
  const { targetId } = await send("Target.createTarget", { url });
  ({ sessionId } = await send("Target.attachToTarget", { targetId, flatten: true }));
  await eventually(() => expectWood(1));
  await restartGraphics();
  await expectWood(1);
  await expectKeyAndPortraits();
  assert.equal(await text(".clock b"), "6:00");

  await inPage(() => document.querySelector(".sniff button").click());
  await eventually(async () => assert.equal(await text(".clock b"), "6:03"));
  await restartGraphics();

  await click("Head home");
  await click("Go home");
  await eventually(() => expectWood(2));
  await restartGraphics();
  await expectWood(2);
  await restoreMapsLate();
}

try {
  const timeLimit = sleep(240_000, null, { ref: false }).then(() => assert.fail("out of time"));
  await Promise.race([play(), timeLimit]);
} finally {
  browser.kill();
  await once(browser, "close");
  server.close();
  rmSync(profile, { recursive: true, force: true, maxRetries: 5 });
}
