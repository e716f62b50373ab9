#!/usr/bin/env node
// Back and Forward, for pages that the browser has kept in its cache. A page test has no such cache.
import assert from "node:assert/strict";
import { test } from "node:test";
import { withBrowser } from "./chromium/player.mjs";

test("Back brings up the moves that were made since the page was left", () => withBrowser(async (open) => {
  const me = await open();
  await me.press("The Merchant’s Tomb");
  await me.play([[5, 8]]);
  await me.visit("/?site=easy-5");
  await me.press("The Merchant’s Tomb");
  await me.play([[12, 5], [12, 3], [5, 1], [5, 3]]);
  await me.go(-1);
  assert.equal(await me.moves(), 6);
  assert.deepEqual((await me.texts(".ledger dd")).slice(0, 3), ["17", "28", "19"]);
  await me.press("Undo");
  assert.equal(await me.moves(), 5);
  await me.press("Redo");
  assert.equal(await me.moves(), 6);
  await me.play([[8, 4], [2, 1]]);
  assert.deepEqual(await me.texts(".result p"), ["Finished in 8 moves. It can’t be done in fewer."]);
}));

test("Back has a win on another site, and Forward has its Undo", () => withBrowser(async (open) => {
  const me = await open();
  await me.visit("/?site=easy-5");
  await me.play([[14, 7]], 21);
  await me.press("The Merchant’s Tomb");
  await me.visit("/?site=easy-5");
  await me.play([[9, 3], [13, 5], [7, 3], [13, 4]], 21);
  await me.go(-1);
  await me.press("The desert");
  assert.deepEqual([await me.texts("h2"), await me.moves()], [["Easy 5"], 6]);
  assert.equal((await me.texts(":is(.result, .compass) .earned")).length, 6);
  await me.press("Undo");
  await me.go(1);
  assert.deepEqual([await me.texts("h2"), await me.moves()], [["Easy 5"], 5]);
  await me.press("Redo");
  assert.deepEqual(await me.texts(".result p"), ["Finished in 6 moves. It can’t be done in fewer."]);
}));
