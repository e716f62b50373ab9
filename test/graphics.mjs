#!/usr/bin/env node
// The picture after the browser's graphics are reset, which wipes every 2D canvas.
import assert from "node:assert/strict";
import { hash } from "node:crypto";
import { test } from "node:test";
import { dice, expectSoon, withBrowser } from "./chromium/player.mjs";

// These have canvases drawn by a GPU process, even on a machine that has no GPU.
const gpu = [
  "--enable-gpu",
  "--ignore-gpu-blocklist",
  "--enable-gpu-rasterization",
  "--use-angle=swiftshader",
  "--enable-unsafe-swiftshader",
];

// Reading the canvas itself would soon make the browser take it off the GPU.
async function seen(me) {
  return hash("sha256", await me.screenshot("canvas"));
}

test("after the graphics process crashes, the picture comes back by itself", () => withBrowser(async (open) => {
  const me = await open();
  await me.press("The Merchant’s Tomb");
  await me.play([[5, 8], [12, 5]]);
  const before = await seen(me);
  await me.run(() => document.querySelector("canvas").addEventListener("contextrestored", () => {
    window.isRestored = true;
  }));
  await me.send("Browser.crashGpuProcess");
  await expectSoon(() => me.run(() => window.isRestored), true, "the canvas wasn't reset");
  await expectSoon(() => seen(me), before, "the picture didn't come back");
  assert.equal(await me.moves(), 2);
}, gpu));

// A browser gives each canvas back by itself, on the screen or off it, and may take only some.
test("whichever canvases are reset, in any order, every picture comes back", () => withBrowser(async (open) => {
  const below = dice(1);
  const me = await open();
  await me.send("Page.enable");
  await me.send("Page.addScriptToEvaluateOnNewDocument", {
    source: `
      window.pens = new Set();
      const { getContext } = HTMLCanvasElement.prototype;
      HTMLCanvasElement.prototype.getContext = function (...args) {
        const pen = getContext.apply(this, args);
        pens.add(pen);
        return pen;
      };`,
  });
  await me.visit("/?site=easy-5");

  const steps = [
    () => me.play([[14, 7]], 21),
    () => me.key("ArrowDown"),
    () => me.press("The Wayside Shrine").then(() => me.play([[6, 3]])),
    ...[[7, 5], [7, 4], [2, 1], [12, 2]].map((spot) => () => me.play([spot])),
  ];
  const look = async () => [await seen(me), await me.texts("dd, .stage [role=status]")];
  for (const [number, step] of steps.entries()) {
    await step();
    const before = await look();
    const all = [...Array(await me.run(() => pens.size)).keys()];
    const shuffled = all.map((pen) => [below(100), pen]).sort(([a], [b]) => a - b).map(([, pen]) => pen);
    for (const lost of [shuffled, [number % all.length]]) {
      for (const pen of lost) {
        await me.run((pen) => {
          [...pens][pen].reset();
          [...pens][pen].canvas.dispatchEvent(new Event("contextrestored"));
        }, pen);
        await me.settle();
      }

      await expectSoon(look, before, `after step ${number}, canvases ${lost} didn't come back`);

      // A canvas off the screen may be needed only for a later picture.
      for (const button of ["Undo", "Redo"]) await me.press(button);
      await expectSoon(look, before, `after step ${number}, canvases ${lost} spoiled a later picture`);
    }
  }
}));
