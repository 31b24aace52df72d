#!/usr/bin/env node
// A browser numbers the clicks or taps that come close together, as it does those of a double
// click. The page tests can only make a plain double click, so this plays the built site quickly.
import assert from "node:assert/strict";
import { close, evaluate, expectSoon, find, tell, visit } from "./lib/chromium.mjs";

const lid = letter => `[aria-label="Lid ${letter}"]`;
const bowl = number => `[aria-label="Bowl ${number}"]`;

async function newGame() {
  await evaluate("localStorage.clear(), document.body.replaceChildren()");
  await visit();

  // The first screen is there before its script has started, so a click may need repeating.
  await expectSoon(`${find(lid("A"))}.ariaPressed === "true" || ${find(lid("A"))}.click()`, true);
}

async function press(key) {
  for (const type of ["keyDown", "keyUp"]) await tell("Input.dispatchKeyEvent", { type, key });
}

const middleOf = selector =>
  evaluate(`{
    const { x, y, width, height } = ${find(selector)}.getBoundingClientRect();
    ({ x: x + width / 2, y: y + height / 2 });
  }`);

async function click(point, clickCount) {
  for (const type of ["mousePressed", "mouseReleased"]) {
    await tell("Input.dispatchMouseEvent", { type, ...point, button: "left", clickCount });
  }
}

async function expectTries(expected) {
  const { tries } = JSON.parse(await evaluate("localStorage.game"));
  const made = tries.map(pair => `${"ABCDEFGHIJKL"[pair.lid]}${pair.bowl + 1}`);
  assert.deepEqual(made, expected);
}

try {
  await tell("Emulation.setDeviceMetricsOverride", {
    width: 1280,
    height: 1000,
    deviceScaleFactor: 1,
    mobile: false,
  });

  // One hand types the lids, while the other keeps clicking a bowl.
  await newGame();
  for (const [at, key] of [..."abcd"].entries()) {
    await press(key);
    await click(await middleOf(bowl(5)), at + 1);
  }

  await expectTries(["A5", "B5", "C5", "D5"]);
} finally {
  await close();
}
