#!/usr/bin/env node
// The picture after the browser's graphics are reset, which wipes every 2D canvas.
import assert from "node:assert/strict";
import { hash } from "node:crypto";
import { test } from "node:test";
import { expectSoon, withBrowser } from "./chromium/player.mjs";

// These have canvases drawn by a GPU process, even on a machine that has no GPU.
const gpu = [
  "--enable-gpu",
  "--ignore-gpu-blocklist",
  "--enable-gpu-rasterization",
  "--use-angle=swiftshader",
  "--enable-unsafe-swiftshader",
];

// Reading the canvas itself would soon make the browser take it off the GPU.
async function seen(me) {
  return hash("sha256", await me.screenshot("canvas"));
}

test("after the graphics process crashes, the picture comes back by itself", () => withBrowser(async (open) => {
  const me = await open();
  await me.press("The Merchant’s Tomb");
  await me.play([[5, 8], [12, 5]]);
  const before = await seen(me);
  await me.run(() => document.querySelector("canvas").addEventListener("contextrestored", () => {
    window.isRestored = true;
  }));
  await me.send("Browser.crashGpuProcess");
  await expectSoon(() => me.run(() => window.isRestored), true, "the canvas wasn't reset");
  await expectSoon(() => seen(me), before, "the picture didn't come back");
  assert.equal(await me.moves(), 2);
}, gpu));
