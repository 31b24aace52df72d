#!/usr/bin/env node
// Makes tries in two tabs at nearly the same moment. A page test's tabs take turns, so only the
// built site can have one tab save while another is still working out an answer.
import assert from "node:assert/strict";
import { setTimeout as sleep } from "node:timers/promises";
import { close, find, firstTab, openTab } from "./lib/chromium.mjs";
import { pairsOf, reload, reloadWith, savedTries, saveOf } from "./lib/games.mjs";

const tabs = [firstTab, await openTab()];

// After these, which share no piece, an answer takes a good part of a second.
const opening = "A1 B2 C3 D4 E5 F6 G7 H8 I9 J10";
const openingTries = pairsOf(opening).length;

const triesShown = `Number(${find(".figures dd")}?.textContent)`;
const laterTries = `${savedTries}.slice(${openingTries})`;
const triedSquares = `[...document.querySelectorAll(".square.tried")].map(square => square.id)`;

// The dropped tries that a tab's notices own up to.
const droppedCount = `[...document.body.innerText.matchAll(/was dropped(?:, with (\\d+) more)?/g)]
  .reduce((sum, notice) => sum + 1 + Number(notice[1] ?? 0), 0)`;

const click = (tab, label) => tab.evaluate(`${find(`[aria-label="${label}"]`)}.click()`);

async function setUp() {
  await reloadWith({ game: saveOf("twelve", opening) });
  await reload(tabs[1]);
  for (const tab of tabs) await tab.expectSoon(triesShown, openingTries);
}

// Both tabs come to show the one game that's saved, and each says how many of its tries that lacks.
async function expectAccountedFor(made) {
  const state = tab => tab.evaluate(`String([${laterTries}, ${triesShown}, ${triedSquares}])`);
  for (let round = 0; (await state(tabs[0])) !== (await state(tabs[1])); round++) {
    assert.ok(round < 600, "the tabs never agreed");
    await sleep(100);
  }

  const kept = await firstTab.evaluate(laterTries);
  console.log(`${made.join(" and ")}: kept ${kept}`);
  assert.ok(kept.length > 0 && kept.every(pair => made.flat().includes(pair)));
  for (const [at, tab] of tabs.entries()) {
    await tab.expectSoon(droppedCount, made[at].filter(pair => !kept.includes(pair)).length);
  }

  await reload();
  await firstTab.expectSoon(triesShown, openingTries + kept.length);
  assert.deepEqual(await firstTab.evaluate(laterTries), kept);
}

try {
  await firstTab.visit();
  await firstTab.expectSoon(triesShown, 0);
  for (const delay of [0, 100, 300]) {
    await setUp();
    await click(tabs[0], "Lid K");
    await click(tabs[1], "Lid L");
    await Promise.all([click(tabs[0], "Bowl 11"), sleep(delay).then(() => click(tabs[1], "Bowl 12"))]);
    await expectAccountedFor([["K11"], ["L12"]]);
  }

  // Each tab goes on without waiting for its answers, so a save can write over several tries.
  await setUp();
  const made = [["K11", "K1", "K3"], ["L12", "L2", "L4"]];
  await Promise.all(tabs.flatMap((tab, at) => made[at].map(async (pair, step) => {
    await sleep(step * 150 + at * 50);
    await click(tab, `Lid ${pair[0]} on bowl ${pair.slice(1)}`);
  })));
  await expectAccountedFor(made);
} finally {
  await close();
}
