#!/usr/bin/env node
// Makes tries in two tabs at nearly the same moment. A page test's tabs take turns, so only the
// built site can have one tab save while another is still working out an answer.
import assert from "node:assert/strict";
import { setTimeout as sleep } from "node:timers/promises";
import { close, find, firstTab, openTab } from "./lib/chromium.mjs";

const letters = "ABCDEFGHIJKL";
const tabs = [firstTab, await openTab()];

// After these, which share no piece, an answer takes a good part of a second.
const opening = Array.from({ length: 10 }, (_, at) => ({ lid: at, bowl: at }));

const triesShown = `Number(${find(".figures dd")}?.textContent)`;
const savedTries = `JSON.parse(localStorage.game).tries.slice(${opening.length})
  .map(pair => "${letters}"[pair.lid] + (pair.bowl + 1))`;
const triedSquares = `[...document.querySelectorAll(".square.tried")].map(square => square.id)`;

async function reload(tab, count) {
  await tab.evaluate("document.body.replaceChildren()");
  await tab.visit();
  await tab.expectSoon(triesShown, count);
}

// Each tab picks up its lid, and the second tries it this many milliseconds after the first.
async function race(delay, tries) {
  await firstTab.evaluate(`localStorage.game = '${JSON.stringify({ tries: opening })}'`);
  await Promise.all(tabs.map(tab => reload(tab, opening.length)));
  for (const [at, tab] of tabs.entries()) {
    await tab.evaluate(`${find(`[aria-label="Lid ${tries[at][0]}"]`)}.click()`);
  }

  await Promise.all(tabs.map(async (tab, at) => {
    await sleep(at * delay);
    await tab.evaluate(`${find(`[aria-label="Bowl ${tries[at].slice(1)}"]`)}.click()`);
  }));

  // Both tabs come to show the one game that's saved.
  const state = tab => tab.evaluate(`String([${savedTries}, ${triesShown}, ${triedSquares}])`);
  for (let round = 0; (await state(tabs[0])) !== (await state(tabs[1])); round++) {
    assert.ok(round < 600, "the tabs never agreed");
    await sleep(100);
  }

  const kept = await firstTab.evaluate(savedTries);
  console.log(`${tries.join(" and ")}, ${delay} ms apart: kept ${kept.join(" ")}`);
  assert.ok(kept.length > 0 && kept.every(pair => tries.includes(pair)));
  for (const [at, tab] of tabs.entries()) {
    const notice = `lid ${tries[at][0]} on bowl ${tries[at].slice(1)} was dropped`;
    await tab.expectSoon(`document.body.innerText.includes("${notice}")`, !kept.includes(tries[at]));
  }

  return kept;
}

try {
  await firstTab.visit();
  await firstTab.expectSoon(triesShown, 0);
  for (const delay of [0, 100, 300]) {
    const kept = await race(delay, ["K11", "L12"]);
    await reload(firstTab, opening.length + kept.length);
    assert.deepEqual(await firstTab.evaluate(savedTries), kept);
  }
} finally {
  await close();
}
