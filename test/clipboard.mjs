#!/usr/bin/env node
// "Copy link" in a browser that refuses the clipboard, which a page test's never does.
import assert from "node:assert/strict";
import { test } from "node:test";
import { expectSoon, withBrowser } from "./chromium/player.mjs";

test("if the link can't be copied, the page says where to find it", () => withBrowser(async (open) => {
  const me = await open();
  await me.send("Browser.setPermission", { permission: { name: "clipboard-write" }, setting: "denied" });
  await me.visit("/?site=hard-212");
  const { x, y } = await me.box(".compass > button");
  await me.clickAt(x + 10, y + 10);
  await expectSoon(() => me.texts(".toast span"), ["The link couldn’t be copied. It’s the address of this page."]);
  assert.equal(await me.run(() => location.search), "?site=hard-212");
}));
