#!/usr/bin/env node
// Back and Forward, for pages that the browser has kept in its cache. A page test has no such cache.
import assert from "node:assert/strict";
import { test } from "node:test";
import { dice, expectSoon, withBrowser } from "./chromium/player.mjs";

test("Back brings up the moves that were made since the page was left", () => withBrowser(async (open) => {
  const me = await open();
  await me.press("The Merchant’s Tomb");
  await me.play([[5, 8]]);
  await me.visit("/?site=easy-5");
  await me.press("The Merchant’s Tomb");
  await me.play([[12, 5], [12, 3], [5, 1], [5, 3]]);
  await me.go(-1);
  assert.equal(await me.moves(), 6);
  assert.deepEqual((await me.texts(".ledger dd")).slice(0, 3), ["17", "28", "19"]);
  await me.press("Undo");
  assert.equal(await me.moves(), 5);
  await me.press("Redo");
  assert.equal(await me.moves(), 6);
  await me.play([[8, 4], [2, 1]]);
  assert.deepEqual(await me.texts(".result p"), ["Finished in 8 moves. It can’t be done in fewer."]);
}));

test("Back has a win on another site, and Forward has its Undo", () => withBrowser(async (open) => {
  const me = await open();
  await me.visit("/?site=easy-5");
  await me.play([[14, 7]], 21);
  await me.press("The Merchant’s Tomb");
  await me.visit("/?site=easy-5");
  await me.play([[9, 3], [13, 5], [7, 3], [13, 4]], 21);
  await me.go(-1);
  await me.press("The desert");
  assert.deepEqual([await me.texts("h2"), await me.moves()], [["Easy 5"], 6]);
  assert.equal((await me.texts(":is(.result, .compass) .earned")).length, 6);
  await me.press("Undo");
  await me.go(1);
  assert.deepEqual([await me.texts("h2"), await me.moves()], [["Easy 5"], 5]);
  await me.press("Redo");
  assert.deepEqual(await me.texts(".result p"), ["Finished in 6 moves. It can’t be done in fewer."]);
}));

test("Back makes the site that it brings up the last site", () => withBrowser(async (open) => {
  const me = await open();
  await me.press("The Merchant’s Tomb");
  await me.play([[5, 8]]);
  await me.visit("/?site=easy-5");
  await me.go(-1);
  await me.leave(() => me.send("Page.reload"));
  assert.deepEqual([await me.texts("h2"), await me.moves()], [["The Merchant’s Tomb"], 1]);
}));

// Two sites, each with a way to win it by single moves.
const shrine = {
  plaque: "The Wayside Shrine",
  columns: 18,
  way: [[6, 3], [7, 5], [7, 4], [2, 1], [12, 2]],
};
const easy5 = {
  plaque: "The desert",
  columns: 21,
  way: [[14, 7], [9, 3], [13, 5], [9, 6], [8, 4], [11, 3]],
};

// All that the page says of the open site's game and stars.
async function game(me) {
  return {
    name: (await me.texts("h2"))[0],
    words: await me.texts("dd, .result p, .buttons :enabled"),
    stars: (await me.texts(".compass .earned, [aria-selected=true] .earned")).length,
  };
}

for (const seed of [1, 2]) {
  test(`any page of a tab has each game as the last page left it (${seed})`, () => withBrowser(async (open) => {
    const below = dice(seed);
    const me = await open();
    for (const page of [0, 1, 2]) await me.visit(`/?site=easy-5&page=${page}`);
    const kept = new Map();
    let page = 2;
    for (let round = 0; round < 8; round++) {
      for (const site of below(2) ? [shrine, easy5] : [easy5, shrine]) {
        await me.press(site.plaque);
        const found = await game(me);
        if (round > 0) assert.deepEqual(found, kept.get(found.name));
        for (let steps = below(5); steps > 0; steps--) {
          const button = ["Undo", "Redo", "Start over"][below(16)];
          const next = site.way[await me.moves()];
          if (next && !button) await me.play([next], site.columns);
          else await me.press(button ?? "Undo");
        }

        kept.set(found.name, await game(me));
      }

      const step = page === 0 || (page === 1 && below(2)) ? 1 : -1;
      await me.go(step);
      page += step;
      const shown = await game(me);
      assert.deepEqual(shown, kept.get(shown.name));
    }

    assert([...kept.values()].some(({ stars }) => stars > 0), "no site was won");
  }));
}

const elsewhere = "/icon.svg";

test("Back has what another tab has played, won and switched meanwhile", () => withBrowser(async (open) => {
  const me = await open();
  await me.play(shrine.way.slice(0, 1));
  await me.visit(elsewhere);
  const other = await open();
  await other.play(shrine.way.slice(1));
  await other.press("Sound");
  const won = await game(other);
  await me.send("Page.bringToFront");
  await me.go(-1);
  assert.deepEqual(await game(me), won);
  assert.equal((await me.texts("[aria-label=Sound][aria-pressed=false]")).length, 1);
}));

test("merely switching between tabs changes no position", () => withBrowser(async (open) => {
  const me = await open();
  await me.play(shrine.way.slice(0, 1));
  await (await open()).play(shrine.way.slice(1));
  assert(await me.run(() => document.hidden));
  await me.send("Page.bringToFront");
  await me.settle();
  assert.equal(await me.moves(), 1);
}));

// Each of these is something that a page has only until it's closed.
for (const [what, begin] of Object.entries({
  "a move's film": async (me) => {
    await me.emulate({ "prefers-reduced-motion": "no-preference" });
    await me.play(shrine.way.slice(0, 1));
  },
  "a hint": async (me) => {
    await me.key("h");
    await expectSoon(async () => (await me.texts(".stage [role=status]"))[0].includes("ring"), true);
  },
  "the arrows' square": (me) => me.key("ArrowUp"),
  "a move that couldn't be saved": async (me) => {
    await me.run(() => localStorage.setItem("other", "x".repeat(5 * 1024 * 1024 - 1000)));
    await me.play(shrine.way.slice(0, 1));
  },
})) {
  test(`after ${what}, Back shows just what a reload does`, () => withBrowser(async (open) => {
    const me = await open();
    const look = async () => [await game(me), await me.texts(".stage [role=status]"), await me.picture()];
    await begin(me);
    await me.mouse("mouseMoved", 0, 0);
    await me.visit(elsewhere);
    await me.go(-1);
    const back = await look();
    await me.leave(() => me.send("Page.reload"));
    assert.deepEqual(back, await look());
  }));
}

test("Back doesn't go on with a sound that was playing", () => withBrowser(async (open) => {
  const me = await open();
  await me.run(() => {
    window.players = [];
    window.AudioContext = class extends AudioContext {
      place = players.push(this);
    };
  });
  const areClosed = () => me.run(() => players.map((player) => player.state === "closed"));
  await me.play(shrine.way.slice(0, 1));
  await me.visit(elsewhere);
  await me.go(-1);
  await expectSoon(areClosed, [true]);
  await me.play(shrine.way.slice(1, 2));
  assert.deepEqual(await areClosed(), [true, false]);
}));
