#!/usr/bin/env node
// Times the built site with a full notebook and with an empty one. The games of twelve start with
// tries that share no piece, so replaying even one of them would take far longer than is allowed.
import assert from "node:assert/strict";
import { close, evaluate, expectSoon, find, tell, visit } from "./lib/chromium.mjs";
import { reloadWith, saveOf } from "./lib/games.mjs";

const rounds = 7;
const factorial = count => (count === 1 ? 1n : BigInt(count) * factorial(count - 1));

function notebook(count, length) {
  const entries = Array.from({ length: 20 }, (_, at) => ({
    number: at + 1,
    tries: Array.from({ length: length + at }, (_, step) => ({
      lid: step % count,
      bowl: (step + Math.floor(step / count)) % count,
    })),
    story: {},
    wasted: 0,
    orders_left: Array.from({ length: length + at + 1 }, (_, step) =>
      String((factorial(count) ** 2n >> BigInt(step >> 1)) + 1n)),
  }));
  return { entries };
}

// The numbers of orders are too large for JavaScript's numbers, so they start out in quotes.
const full = JSON.stringify({
  by_set: { four: notebook(4, 8), eight: notebook(8, 30), twelve: notebook(12, 70) },
}).replace(/"(\d+)"/g, "$1");

// Two tries short of the end.
const game = saveOf("four", "A1 A2 A3 B1 B2");

// Notes when the page first shows each number of tries.
await tell("Page.enable");
await tell("Page.addScriptToEvaluateOnNewDocument", {
  source: `window.shownAt = {};
    new MutationObserver(() => (shownAt[${find(".figures dd")}?.textContent] ??= performance.now()))
      .observe(document, { subtree: true, childList: true, characterData: true });`,
});

async function timeUntil(count, square) {
  const click = square ? `${find(square)}.click()` : "";
  const start = square ? await evaluate(`{ const now = performance.now(); ${click}; now }`) : 0;
  await expectSoon(`shownAt[${count}] > 0`, true);
  return (await evaluate(`shownAt[${count}]`)) - start;
}

async function times(notebooks) {
  await evaluate("window.shownAt = {}");
  await reloadWith({ game, notebooks });
  return {
    opening: await timeUntil(5),
    try: await timeUntil(6, "#square-2-0"),
    last_try: await timeUntil(7, "#square-3-3"),
  };
}

try {
  await visit();
  await expectSoon(`${find(".figures dd")}.textContent`, "0");
  const runs = { empty: [], full: [] };
  for (let round = 0; round < rounds; round++) {
    runs.empty.push(await times("{}"));
    runs.full.push(await times(full));
  }

  // The full notebook was read, and had room made in it.
  await expectSoon(`JSON.parse(localStorage.notebooks).by_set.four.entries[19].number`, 21);
  for (const step of ["opening", "try", "last_try"]) {
    const least = kind => Math.round(Math.min(...runs[kind].map(run => run[step])));
    const report = `${step}: ${least("empty")} ms empty, ${least("full")} ms full`;
    console.log(report);
    assert.ok(least("full") < 2 * least("empty") + 100, report);
  }
} finally {
  await close();
}
