#!/usr/bin/env node
// Restarts Chromium's graphics under the built page, which a page test can't do. That wipes every
// canvas, and each has to look as it did within a second of the browser giving it back.
import assert from "node:assert/strict";
import { spawn } from "node:child_process";
import { once } from "node:events";
import { mkdtempSync, readFileSync } from "node:fs";
import { rm } from "node:fs/promises";
import { createServer } from "node:http";
import { tmpdir } from "node:os";
import { extname, join } from "node:path";
import { setTimeout as sleep } from "node:timers/promises";

const types = { ".html": "text/html", ".js": "text/javascript", ".css": "text/css" };

const flags = ["--headless", "--remote-debugging-pipe", "--window-size=1280,900"];

// As root, Chromium won't start with its sandbox. It only ever loads this site.
if (process.getuid?.() === 0 || process.env.STET_NO_BROWSER_SANDBOX) flags.push("--no-sandbox");

const server = createServer((request, response) => {
  const path = new URL(request.url, "http://site").pathname.replace(/^\/$/, "/index.html");
  try {
    const body = readFileSync(join(process.env.SITE, path));
    response.writeHead(200, { "content-type": types[extname(path)] ?? "image/svg+xml" }).end(body);
  } catch {
    response.writeHead(404).end();
  }
});
await once(server.listen(0, "127.0.0.1"), "listening");

// Each case has a browser of its own, since Chromium only restarts its graphics a few times.
async function inBrowser(address, steps) {
  const profile = mkdtempSync(join(tmpdir(), "kite-"));
  const chromium = spawn(
    process.env.CHROME ?? process.env.CHROME_PATH ?? "chromium",
    [...flags, `--user-data-dir=${profile}`],
    { stdio: ["ignore", "ignore", "ignore", "pipe", "pipe"], timeout: 120_000 },
  );
  const closed = once(chromium, "close");

  const waiting = [];
  let unread = "";
  chromium.stdio[4].setEncoding("utf8").on("data", text => {
    const messages = (unread + text).split("\0");
    unread = messages.pop();
    for (const message of messages.map(JSON.parse)) waiting[message.id]?.(message);
  });

  async function send(method, params, sessionId) {
    const reply = await Promise.race([closed, new Promise(resolve => {
      const id = waiting.push(resolve) - 1;
      chromium.stdio[3].write(JSON.stringify({ id, method, params, sessionId }) + "\0");
    })]);
    assert(reply.result && !reply.result.exceptionDetails, `${method}: ${JSON.stringify(reply)}`);
    return reply.result;
  }

  try {
    const url = `http://127.0.0.1:${server.address().port}${address}`;
    const { targetId } = await send("Target.createTarget", { url });
    const { sessionId } = await send("Target.attachToTarget", { targetId, flatten: true });
    const tab = {
      send: (method, params) => send(method, params, sessionId),
      crashGraphics: () => send("Browser.crashGpuProcess"),
    };
    await until("the game to open", () => isReady(tab));
    await steps(tab);
  } finally {
    await send("Browser.close").catch(() => chromium.kill());
    await closed;

    // Chromium's helpers may still be writing there, which is no fault of the page's.
    await rm(profile, { recursive: true, maxRetries: 10 }).catch(console.warn);
  }
}

// Runs a function in the page.
async function run(tab, code, ...values) {
  const expression = `(${code})(...${JSON.stringify(values)})`;
  const options = { expression, returnByValue: true, awaitPromise: true };
  return (await tab.send("Runtime.evaluate", options)).result.value;
}

async function until(what, condition) {
  for (let tries = 0; !(await condition()); tries++) {
    assert(tries < 300, `gave up waiting for ${what}`);
    await sleep(100);
  }
}

async function press(tab, keys) {
  for (const key of keys.split(" ")) {
    for (const type of ["keyDown", "keyUp"]) await tab.send("Input.dispatchKeyEvent", { type, key });
  }
}

const isReady = tab => run(tab, () => document.querySelector("main:not([inert])") !== null);

const click = (tab, label) => run(tab, label => [...document.querySelectorAll("button")]
  .find(button => (button.ariaLabel ?? button.textContent) === label).click(), label);

const place = (tab, number) =>
  run(tab, number => document.querySelectorAll(".places")[number - 1].textContent, number);

// Gives the page's markup, and a digest of the pixels of each canvas that's in it.
const look = tab => run(tab, async () => ({
  markup: document.querySelector("main").innerHTML,
  pictures: await Promise.all([...document.querySelectorAll("canvas")].map(async canvas => {
    const pixels = new TextEncoder().encode(canvas.toDataURL());
    return new Uint32Array(await crypto.subtle.digest("SHA-1", pixels))[0];
  })),
}));

async function expectToOutlastRestart(tab, canvases) {
  let before;
  await until("the pictures to settle", async () => {
    before = await look(tab);
    await sleep(500);
    return JSON.stringify(await look(tab)) === JSON.stringify(before);
  });
  assert.equal(before.pictures.length, canvases);

  await run(tab, () => {
    const restored = window.restored = new Set();
    addEventListener("contextrestored", event => restored.add(event.target), true);
  });
  await tab.crashGraphics();
  await until("the browser to give every canvas back", async () =>
    await run(tab, () => window.restored.size) === canvases);
  await sleep(1000);
  assert.deepEqual(await look(tab), before);
}

try {
  await inBrowser("/", async tab => {
    await press(tab, "n s");
    await expectToOutlastRestart(tab, 17);
    assert.equal(await place(tab, 5), "On C3?");
    await click(tab, "Keep");
    assert.equal(await place(tab, 5), "On C3");
  });

  // A picture has to come back as it is now, and not as it was first drawn.
  await inBrowser("/?wind=gale&flight=2", async tab => {
    await click(tab, "Earlier flight");
    await until("the next flight", () => isReady(tab));
    await press(tab, "h p h");
    await click(tab, "How to play");
    await expectToOutlastRestart(tab, 40);
    await click(tab, "Close");
    await click(tab, "Undo");
    await expectToOutlastRestart(tab, 37);
  });

  // A finished map, and then a print that's being carried to a blank one.
  await inBrowser("/", async tab => {
    await press(tab, "n p n p n p n p n p n p ]");
    assert.match((await look(tab)).markup, /A perfect survey!/);
    await expectToOutlastRestart(tab, 17);
    await click(tab, "Next flight");
    await until("the next flight", () => isReady(tab));
    const { x, y } = await run(tab, () => document.querySelector(".photo").getBoundingClientRect().toJSON());
    for (const [type, offset] of [["mousePressed", 20], ["mouseMoved", 40], ["mouseMoved", 60]]) {
      await tab.send("Input.dispatchMouseEvent", { type, x: x + offset, y: y + offset, button: "left" });
    }
    await expectToOutlastRestart(tab, 18);
  });
} finally {
  server.close();
}
