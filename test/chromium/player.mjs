// Plays the built page in a Chromium of its own, by the DevTools protocol. It's for what a page test
// can't bring about, such as a page that Back takes from the browser's cache.
import { spawn } from "node:child_process";
import { hash } from "node:crypto";
import { once } from "node:events";
import { existsSync, mkdtempSync, readFileSync } from "node:fs";
import { rm } from "node:fs/promises";
import { createServer } from "node:http";
import { tmpdir } from "node:os";
import { extname, join } from "node:path";
import { setTimeout as sleep } from "node:timers/promises";
import { isDeepStrictEqual } from "node:util";
import assert from "node:assert/strict";

const types = { ".html": "text/html", ".js": "text/javascript", ".svg": "image/svg+xml" };

// Serves the site that SITE names to a browser with nothing saved, and gives `play` a function that
// opens a tab on it.
export async function withBrowser(play, flags = []) {
  const server = createServer((request, response) => {
    const path = new URL(request.url, "http://127.0.0.1").pathname;
    const file = join(process.env.SITE, path === "/" ? "index.html" : path);
    if (!existsSync(file)) return response.writeHead(404).end();
    response.writeHead(200, { "content-type": types[extname(file)] }).end(readFileSync(file));
  });
  await once(server.listen(0, "127.0.0.1"), "listening");

  const profile = mkdtempSync(join(tmpdir(), "carve-"));
  const chromium = spawn(
    process.env.CHROME_PATH ?? "chromium",
    [
      "--headless",
      "--remote-debugging-pipe",
      `--user-data-dir=${profile}`,
      // Chromium's own sandbox can't be had by root.
      ...(process.getuid() === 0 ? ["--no-sandbox"] : []),
      ...flags,
    ],
    { stdio: ["ignore", "ignore", "ignore", "pipe", "pipe"] },
  );
  const send = connect(chromium.stdio[3], chromium.stdio[4]);
  const origin = `http://127.0.0.1:${server.address().port}`;
  try {
    await play(async () => {
      const { targetId } = await send("Target.createTarget", { url: "about:blank" });
      const { sessionId } = await send("Target.attachToTarget", { targetId, flatten: true });
      const me = new Player(origin, (method, params) => send(method, params, sessionId));
      await me.resize(1280, 800);
      await me.emulate({});
      await me.visit("/");
      return me;
    });
  } finally {
    send("Browser.close");
    await once(chromium, "close");
    server.close();
    await rm(profile, { recursive: true, maxRetries: 10 });
  }
}

function connect(output, input) {
  const waiting = new Map();
  let [count, unread] = [0, ""];
  input.setEncoding("utf8").on("data", (text) => {
    const messages = (unread + text).split("\0");
    unread = messages.pop();
    for (const { id, result, error } of messages.map((message) => JSON.parse(message))) {
      if (error) waiting.get(id).reject(new Error(error.message));
      else waiting.get(id)?.resolve(result);
    }
  });

  return (method, params, sessionId) => new Promise((resolve, reject) => {
    waiting.set(++count, { resolve, reject });
    output.write(JSON.stringify({ id: count, method, params, sessionId }) + "\0");
  });
}

// A real browser takes its own time, so this asks again until it gets the answer, or gives up.
export async function expectSoon(ask, expected, message) {
  const deadline = Date.now() + 120_000;
  for (;;) {
    const answer = await ask().catch((error) => error);
    if (isDeepStrictEqual(answer, expected)) return;
    if (Date.now() > deadline) assert.deepEqual(answer, expected, message);
    await sleep(50);
  }
}

// Gives a function that draws a whole number below a limit, the same on every run.
export function dice(seed) {
  return (limit) => (seed = seed * 48271 % 2147483647) % limit;
}

class Player {
  constructor(origin, send) {
    Object.assign(this, { origin, send });
  }

  // Calls a function in the page.
  async run(code, ...args) {
    const { result, exceptionDetails } = await this.send("Runtime.evaluate", {
      expression: `(${code})(...${JSON.stringify(args)})`,
      awaitPromise: true,
      returnByValue: true,
    });
    if (exceptionDetails) throw new Error(exceptionDetails.exception.description);
    return result.value;
  }

  async settle() {
    for (let i = 0; i < 3; i++) await this.run(() => new Promise(requestAnimationFrame));
  }

  resize(width, height, deviceScaleFactor = 1) {
    const device = { width, height, deviceScaleFactor, mobile: false };
    return this.send("Emulation.setDeviceMetricsOverride", device);
  }

  // Sets media features. Moves are instant unless these say otherwise.
  emulate(media) {
    const features = Object.entries({ "prefers-reduced-motion": "reduce", ...media })
      .map(([name, value]) => ({ name, value }));
    return this.send("Emulation.setEmulatedMedia", { features });
  }

  // Takes a step that leaves this page, and waits for the next.
  async leave(step) {
    const left = await this.run(() => performance.timeOrigin);
    await step();
    const isOpen = (left) => performance.timeOrigin !== left
      && (location.pathname !== "/" || document.querySelector("canvas").width > 0);
    await expectSoon(() => this.run(isOpen, left), true, "the page didn't open");
    await this.settle();
  }

  async visit(address) {
    await this.leave(() => this.send("Page.navigate", { url: this.origin + address }));
    await this.run(() => { window.wasVisited = true });
  }

  // Presses Back for -1, and Forward for 1.
  async go(step) {
    await this.leave(() => this.run((step) => history.go(step), step));
    assert(await this.run(() => window.wasVisited), "the browser didn't keep the page in its cache");
  }

  async moves() {
    return Number((await this.texts(".score dd"))[0]);
  }

  // A PNG of an element as the screen shows it, in base64.
  async screenshot(selector) {
    const { x, y, width, height } = await this.box(selector);
    const clip = { x, y, width, height, scale: 1 };
    return (await this.send("Page.captureScreenshot", { clip })).data;
  }

  // The canvas's pixels, as a digest.
  async picture() {
    return hash("sha256", await this.run(() => document.querySelector("canvas").toDataURL()));
  }

  texts(selector) {
    return this.run((all) => [...document.querySelectorAll(all)].map((it) => it.textContent), selector);
  }

  box(selector) {
    return this.run((one) => document.querySelector(one).getBoundingClientRect().toJSON(), selector);
  }

  async mouse(type, x, y, more) {
    await this.send("Input.dispatchMouseEvent", { type, x, y, ...more });
    await this.settle();
  }

  async clickAt(x, y) {
    for (const type of ["mousePressed", "mouseReleased"]) {
      await this.mouse(type, x, y, { button: "left", clickCount: 1 });
    }
  }

  // Moves the mouse to a (column, level) of a site that's so many columns wide, and gives its place.
  async point([column, level], columns = 18) {
    const { left, bottom, width } = await this.box("canvas");
    const [x, y] = [left + (column + 0.5) * width / columns, bottom - (level + 0.5) * width / columns];
    await this.mouse("mouseMoved", x, y);
    return [x, y];
  }

  async play(spots, columns) {
    for (const spot of spots) await this.clickAt(...await this.point(spot, columns));
  }

  async key(key) {
    await this.run(() => document.querySelector("[role=application]").focus({ preventScroll: true }));
    for (const type of ["keyDown", "keyUp"]) await this.send("Input.dispatchKeyEvent", { type, key });
    await this.settle();
  }

  // Presses the button whose name starts with these words.
  async press(words) {
    await this.run((words) => [...document.querySelectorAll("button")]
      .find((button) => (button.ariaLabel ?? button.textContent).startsWith(words))
      .click(), words);
    await this.settle();
  }
}
