#!/usr/bin/env node
// Looks at the built site's pixels in a high-contrast theme, which a page test can't turn on. The
// browser then drops backgrounds and shadows, so whatever relied on one would vanish.
import assert from "node:assert/strict";
import { close, evaluate, expectSoon, expectText, find, tell, visit } from "./lib/chromium.mjs";
import { carelessGame, reloadWith, saveOf, strikeOut, windTo } from "./lib/games.mjs";

const all = selector => `[...document.querySelectorAll(${JSON.stringify(selector)})]`;
const swatch = (legend, words) =>
  `${all(`${legend} span`)}.find(span => span.innerText.endsWith("${words}"))?.firstChild`;

// The colors in an element's box, as [red, green, blue].
async function pixelsOf(element) {
  const clip = await evaluate(`{
    const { x, y, width, height } = ${element}.getBoundingClientRect();
    ({ x: x + scrollX, y: y + scrollY, width, height, scale: 1 });
  }`);
  const { data } = await tell("Page.captureScreenshot", { clip });
  return evaluate(`(async () => {
    const bytes = Uint8Array.from(atob("${data}"), letter => letter.charCodeAt(0));
    const image = await createImageBitmap(new Blob([bytes]));
    const canvas = new OffscreenCanvas(image.width, image.height).getContext("2d");
    canvas.drawImage(image, 0, 0);
    const { data } = canvas.getImageData(0, 0, image.width, image.height);
    return Array.from({ length: data.length / 4 }, (_, at) => [...data.slice(4 * at, 4 * at + 3)]);
  })()`);
}

async function mainColorOf(element) {
  const groups = Map.groupBy(await pixelsOf(element), String);
  return [...groups.values()].sort((a, b) => b.length - a.length)[0][0];
}

// WCAG's contrast ratio, which should be at least 3 for a graphic.
function contrast(...colors) {
  const linear = part => (part <= 10 ? part / 3294.6 : ((part / 255 + 0.055) / 1.055) ** 2.4);
  const [a, b] = colors.map(color => color.map(linear))
    .map(([red, green, blue]) => 0.2126 * red + 0.7152 * green + 0.0722 * blue + 0.05);
  return Math.max(a / b, b / a);
}

const failures = [];

// At least a tenth of the pixels have to differ plainly.
function expectDifferent(these, those, what) {
  const plain = these.filter((color, at) => contrast(color, those[at]) >= 3);
  if (plain.length < these.length / 10) failures.push(what);
}

async function expectVisible(element, what) {
  const shown = await pixelsOf(element);
  await evaluate(`${element}.style.opacity = 0`);
  expectDifferent(shown, await pixelsOf(element), what);
  await evaluate(`${element}.style.opacity = ""`);
}

async function expectSameColor(a, b, what) {
  if (String(await mainColorOf(a)) !== String(await mainColorOf(b))) failures.push(what);
}

async function showTry(number) {
  await evaluate(windTo(number));
  await expectText(".figures dd", `${number}`);
}

async function lookAtTheGame(theme) {
  await showTry(7);
  for (const [words, number] of [["wasted", 3], ["wasted", 11], ["sure fit", 12], ["learned", 1]]) {
    const bar = find(`#timeline g:nth-of-type(${number}) rect:last-child`);
    await expectSameColor(swatch("#timeline .legend", words), bar, `${theme}: the key to bar ${number}`);
  }

  // B on 4 is the latest try at 7, an earlier one at 8, and only deduced at 6.
  const square = find("#square-1-3");
  const looks = {};
  for (const [words, number] of [["latest try", 7], ["tried", 8], ["deduced", 6]]) {
    await showTry(number);
    await expectText("#square-1-3", ">");
    looks[words] = await pixelsOf(square);
    const key = swatch(".grid + .legend", words);
    if (!(await evaluate(`${key} !== undefined`))) failures.push(`${theme}: no key to ${words}`);
    else await expectSameColor(key, square, `${theme}: the key to ${words}`);
  }

  expectDifferent(looks.tried, looks.deduced, `${theme}: tried and deduced`);
  expectDifferent(looks.tried, looks["latest try"], `${theme}: the latest try`);
}

// Every swatch and bar on the page can be seen, and no two swatches of a legend look alike.
async function lookAtEverySwatch(theme) {
  await showTry(3);
  await evaluate(strikeOut);
  await expectSoon(`${all(".chart")}.length`, 1);
  const swatches = `${all("main i")}.filter(swatch => swatch.checkVisibility())`;
  const seen = new Set();
  for (const [at, words] of (await evaluate(`${swatches}.map(i => i.parentNode.innerText)`)).entries()) {
    const [element, what] = [`${swatches}[${at}]`, `${theme}: ${words.replaceAll("\n", " ")}`];
    await expectVisible(element, what);
    if (!(await evaluate(`${element}.matches(".legend i")`))) continue;
    const look = String(await pixelsOf(element));
    if (seen.has(look)) failures.push(`${what} looks like another`);
    seen.add(look);
  }
}

// Each class that marks a state in the grid makes a plain difference, of more than bold type.
async function lookAtEveryMark(theme) {
  await showTry(5);
  await evaluate(`${find("#timeline footer button")}.click()`);
  await expectSoon(`${find("#lid-1")}?.click(), ${all(".grid .held")}.length`, 1);
  for (const mark of ["held", "latest", "tried"]) {
    await evaluate(`window.marked = ${find(`.grid .${mark}`)}, marked.style.fontWeight = 400`);
    const shown = await pixelsOf("marked");
    await evaluate(`marked.classList.remove("${mark}")`);
    expectDifferent(shown, await pixelsOf("marked"), `${theme}: ${mark}`);
  }
}

try {
  const metrics = { width: 1280, height: 2000, deviceScaleFactor: 1, mobile: false };
  await tell("Emulation.setDeviceMetricsOverride", metrics);
  await visit();
  await expectText(".figures dd", "0");
  for (const theme of ["light", "dark"]) {
    await tell("Emulation.setEmulatedMedia", {
      features: [
        { name: "forced-colors", value: "active" },
        { name: "prefers-color-scheme", value: theme },
        { name: "prefers-reduced-motion", value: "reduce" },
      ],
    });
    await reloadWith({ game: saveOf("four", carelessGame) });
    await expectSoon(`${all(".scores i")}.length`, 5);
    await lookAtTheGame(theme);
    await lookAtEverySwatch(theme);
    await lookAtEveryMark(theme);
  }

  assert.deepEqual(failures, []);
} finally {
  await close();
}
