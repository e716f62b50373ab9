#!/usr/bin/env node
// What the screen shows with forced colors, which a page test can't turn on.
import assert from "node:assert/strict";
import { test } from "node:test";
import { withBrowser } from "./chromium/player.mjs";

// Goes by the screen's pixels to say whether each match is "solid", an "outline" or "unseen".
async function shapes(me, selector) {
  const { data } = await me.send("Page.captureScreenshot", { optimizeForSpeed: true });
  return me.run(async (data, selector) => {
    const screen = await createImageBitmap(new Blob([Uint8Array.fromBase64(data)]));
    const pen = new OffscreenCanvas(screen.width, screen.height).getContext("2d");
    pen.drawImage(screen, 0, 0);
    return [...document.querySelectorAll(selector)].map((element) => {
      const box = element.getBoundingClientRect();
      const [x, y, width, height] = [box.x, box.y, box.width, box.height].map((n) => Math.round(n * devicePixelRatio));
      const { data } = pen.getImageData(x, y, width, height);
      const light = (pixel) => [0.2126, 0.7152, 0.0722]
        .reduce((sum, share, i) => sum + share * (data[4 * pixel + i] / 255) ** 2.2, 0.05);

      // It takes a contrast of 3 to 1 with the corner, as WCAG asks of an icon.
      const isInk = (pixel) => Math.max(light(pixel) / light(0), light(0) / light(pixel)) >= 3;
      if (isInk((height >> 1) * width + (width >> 1))) return "solid";
      return [...Array(width * height).keys()].some(isInk) ? "outline" : "unseen";
    });
  }, data, selector);
}

const stars = (earned) => [1, 2, 3].map((star) => star <= earned ? "solid" : "outline");

for (const scheme of ["light", "dark"]) {
  const withForcedColors = (play) => () => withBrowser(async (open) => {
    const me = await open();
    await me.resize(900, 720, 2);
    await me.emulate({ "forced-colors": "active", "prefers-color-scheme": scheme });
    await me.settle();
    await play(me);
  });

  test(`a two-star win has two solid stars, and an unplayed site none (${scheme})`, withForcedColors(async (me) => {
    await me.press("The Merchant’s Tomb");
    await me.play([[5, 8], [12, 5], [12, 3], [9, 1], [9, 3], [7, 4], [5, 6], [2, 1]]);
    assert.equal(await me.moves(), 9);
    assert.deepEqual(await shapes(me, ".result .stars svg"), stars(2));
    assert.deepEqual(await shapes(me, ".sites .stars svg"), [0, 2, 0, 0, 0, 0, 0, 0].flatMap(stars));
  }));

  test(`the sound switch can be seen, and differs on and off (${scheme})`, withForcedColors(async (me) => {
    const looks = new Set();
    for (const isOn of [true, false]) {
      const [shape] = await shapes(me, `[aria-label=Sound][aria-pressed=${isOn}] svg`);
      assert.match(shape, /solid|outline/);
      looks.add(await me.screenshot("[aria-label=Sound]"));
      await me.press("Sound");
    }

    assert.equal(looks.size, 2);
  }));

  test(`all stars show what their label says, and every icon can be seen (${scheme})`, withForcedColors(async (me) => {
    const fewest_moves = { "The Wayside Shrine": 5, "The Merchant’s Tomb": 9, "The High Place": 30, "Easy 1": 9 };
    await me.run((save) => localStorage.setItem("progress", save), JSON.stringify({ fewest_moves }));
    await me.visit("/?site=easy-1");
    const expectAllSeen = async () => {
      const labels = await me.run(() => [...document.querySelectorAll(".stars")].map((it) => it.ariaLabel));
      assert.deepEqual(await shapes(me, ".stars svg"), labels.flatMap((label) => stars(parseInt(label))));
      assert(!(await shapes(me, "button:enabled svg")).includes("unseen"));
    };

    // Each of these is pressed, and then looked at with the mouse on it and off it.
    const plaques = [1, 2, 3, 4, 9].map((number) => `.sites button:nth-of-type(${number})`);
    for (const button of [...plaques, ".grades button + button", "[aria-label=Sound]", "[aria-label=Sound]"]) {
      const { x, y } = await me.box(button);
      await me.mouse("mouseMoved", x + 10, y + 10);
      await me.clickAt(x + 10, y + 10);
      await expectAllSeen();
      await me.mouse("mouseMoved", 0, 0);
      await expectAllSeen();
    }
  }));
}

test("in the ordinary colors, every star is still filled, with gold if it's earned", () => withBrowser(async (open) => {
  const me = await open();
  await me.run(() => localStorage.setItem("progress", `{"fewest_moves":{"The Wayside Shrine":6}}`));
  await me.visit("/");
  const colors = await me.run(() => [...document.querySelectorAll(".stars svg")].map((it) => getComputedStyle(it).fill));
  const [gold, brown] = ["rgb(245, 193, 93)", "rgb(93, 72, 64)"];
  assert.deepEqual(colors, [gold, gold, ...Array(22).fill(brown)]);
}));
