#!/usr/bin/env node
// A browser numbers the clicks or taps that come close together, as it does those of a double
// click. The page tests can only make a plain double click, so this plays the built site quickly.
import assert from "node:assert/strict";
import { close, evaluate, expectSoon, find, tell } from "./lib/chromium.mjs";
import { reloadWith, savedTries } from "./lib/games.mjs";

const lid = letter => `[aria-label="Lid ${letter}"]`;
const bowl = number => `[aria-label="Bowl ${number}"]`;
const square = (letter, number) => `[aria-label="Lid ${letter} on bowl ${number}"]`;

async function newGame() {
  await reloadWith({});

  // The first screen is there before its script has started, so a click may need repeating.
  await expectSoon(`${find(lid("A"))}.ariaPressed === "true" || ${find(lid("A"))}.click()`, true);
}

async function press(key) {
  for (const type of ["keyDown", "keyUp"]) await tell("Input.dispatchKeyEvent", { type, key });
}

const middleOf = selector =>
  evaluate(`{
    const { x, y, width, height } = ${find(selector)}.getBoundingClientRect();
    ({ x: x + width / 2, y: y + height / 2 });
  }`);

async function click(point, clickCount) {
  for (const type of ["mousePressed", "mouseReleased"]) {
    await tell("Input.dispatchMouseEvent", { type, ...point, button: "left", clickCount });
  }
}

async function expectTries(expected) {
  assert.deepEqual(await evaluate(savedTries), expected);
}

// Takes drawn steps, in which no click is a first click, and returns the tries that they ask for.
// So few tries never get a fit, and so a lid stays in hand.
async function playQuickly(seed) {
  const below = limit => (seed = (seed * 48271) % 2147483647) % limit;
  const tries = [];
  let held = "A";
  for (let step = 0; step < 16; step++) {
    const [letter, number] = ["ABCD"[below(4)], 1 + below(4)];
    const kind = ["key", "lid", "bowl", "square"][below(4)];
    const target = { lid: lid(letter), bowl: bowl(number), square: square(letter, number) }[kind];
    await (target ? click(await middleOf(target), 2 + below(2)) : press(letter.toLowerCase()));

    if (kind !== "bowl") held = letter;
    const isTry = kind === "bowl" || kind === "square";
    if (isTry && tries.at(-1) !== held + number) tries.push(held + number);
  }

  return tries;
}

try {
  await tell("Emulation.setDeviceMetricsOverride", {
    width: 1280,
    height: 1000,
    deviceScaleFactor: 1,
    mobile: false,
  });

  // One hand types the lids, while the other keeps clicking a bowl.
  await newGame();
  for (const [at, key] of [..."abcd"].entries()) {
    await press(key);
    await click(await middleOf(bowl(5)), at + 1);
  }

  await expectTries(["A5", "B5", "C5", "D5"]);

  // Unsorted, the squares keep still to be aimed at.
  for (let seed = 1; seed <= 8; seed++) {
    await newGame();
    await evaluate(`${find("#grid-title ~ label:last-child input")}.click()`);
    await expectTries(await playQuickly(seed));
  }

  // Sorted, another square slides under the pointer, and a double click mustn't try that one too.
  await newGame();
  const point = await middleOf(square("C", 1));
  await click(point, 1);
  const under = `document.elementFromPoint(${point.x}, ${point.y}).ariaLabel`;
  await expectSoon(under, "Lid B on bowl 2");
  await click(point, 2);
  await expectTries(["C1"]);
  await click(point, 1);
  await expectTries(["C1", "B2"]);
} finally {
  await close();
}
