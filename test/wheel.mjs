#!/usr/bin/env node
// A real wheel takes the picture from under a still mouse and back, which the browser tells the page
// of in its own time.
import assert from "node:assert/strict";
import { test } from "node:test";
import { expectSoon, withBrowser } from "./chromium/player.mjs";

test("the preview comes back when the picture scrolls back under the mouse", () => withBrowser(async (open) => {
  const me = await open();
  await me.resize(700, 600);
  await me.press("The Merchant’s Tomb");
  await me.play([[5, 8], [12, 5]]);
  const [x, y] = await me.point([12, 4]);
  const look = async () => [await me.run(() => scrollY), ...await me.texts(".stage [role=status]")];

  await me.mouse("mouseWheel", x, y, { deltaX: 0, deltaY: 250 });
  await expectSoon(look, [250, "From here she can cut 2 seams or cart away 1 heap."]);
  await me.mouse("mouseWheel", x, y, { deltaX: 0, deltaY: -250 });
  await expectSoon(look, [0, "Cut this seam: 17 blocks will fall, and bury 1 seam."]);

  await me.clickAt(x, y);
  assert.deepEqual([await me.moves(), (await me.texts(".ledger dd"))[0]], [3, "28"]);
}));
