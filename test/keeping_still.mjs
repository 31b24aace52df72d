#!/usr/bin/env node
// Winds finished games through every try, and checks that the chart and the diagram don't move in
// the window. That takes thousands of frames, which the built site draws far sooner than a page test.
import assert from "node:assert/strict";
import { close, evaluate, expectSoon, find, tell, visit } from "./lib/chromium.mjs";
import { carelessGame, pairsOf, reloadWith, saveOf, slider, strikeOut, windTo } from "./lib/games.mjs";

const isThorough = process.argv.includes("--all");

// Each wastes its third try, which is struck out so that there's a chart.
const games = {
  four: carelessGame,
  twelve: `A1 A2 A1 A3 A4 A5 A6 A7 A8 A9 A10 A11 A12 B11 C11 D11 E11 F11 G11 H11 I11 J11 K11 K12 B1
    B2 B3 B4 B5 B6 B7 B8 B9 B10 C9 D9 E9 F9 G9 H9 I9 J9 J10 C1 C2 C3 C4 C5 C6 C7 C8 D7 E7 F7 G7 H7 I7
    I8 D1 D2 D3 D4 D5 D6 E5 F5 G5 H5 H6 E1 E2 E3 E4 F3 G3 G4 F1 L2`,
};

// Both sides of each width at which the page is rearranged, and some in between.
const widths = [320, 360, 390, 460, 461, 620, 621, 768, 900, 901, 1024, 1280, 1920];

let seed = 1;
const draw = choices => choices[(seed = (seed * 48271) % 2147483647) % choices.length];

const frame = "await new Promise(requestAnimationFrame)";
const run = code => evaluate(`(async () => { ${code} })()`);

async function open(dishes) {
  const tries = pairsOf(games[dishes]).length;
  await reloadWith({ game: saveOf(dishes, games[dishes]) });
  await expectSoon(`${slider}?.max`, `${tries}`);
  await run(`${windTo(3)}, ${frame}; ${strikeOut}, ${frame}`);
  await expectSoon(`${slider}.max`, `${tries - 1}`);
  return tries - 1;
}

// Starts at try `from`, where a strike may just have been refused, and goes to both ends.
async function watch({ last, width, height, watched, top, from, isRefused, font = 16 }) {
  const metrics = { width, height, deviceScaleFactor: 1, mobile: false };
  await tell("Emulation.setDeviceMetricsOverride", metrics);
  await tell("Page.setFontSizes", { fontSizes: { standard: font } });
  const { moved, shown } = await run(`
    const top = () => ${find(watched)}.getBoundingClientRect().top;
    const scroll = async () => {
      for (let round = 0; round < 3; round++) scrollBy(0, top() - ${top}), ${frame};
    };
    ${windTo(last)}, ${frame};
    await scroll();
    ${windTo(from)}, ${frame};
    if (${isRefused}) ${strikeOut}, ${frame};
    await scroll();
    const [start, shown] = [top(), new Set()];
    let moved = 0;
    for (let step = ${from} - 1; step >= 2 - ${last}; step--) {
      ${windTo("step > 0 ? step : 2 - step")}, ${frame};
      shown.add(${find(".figures dd")}.textContent);
      moved = Math.max(moved, Math.abs(top() - start));
    }

    return { moved, shown: shown.size };`);
  assert.equal(shown, last);
  return moved;
}

const failures = [];

async function check(view) {
  const moved = await watch(view);
  if (moved > 2) failures.push(`moved ${Math.round(moved)} pixels: ${JSON.stringify(view)}`);
}

// Neither game's second try or last can be struck out.
function drawnView(last, width, watched) {
  const [height, isRefused] = [draw([500, 800, 1400]), draw([false, false, true])];
  const from = isRefused ? draw([2, last]) : draw([Math.ceil(last * 0.3), last]);
  const [top, font] = [draw([0, 60, 150, height / 2]), draw([16, 16, 24])];
  return { last, width, height, watched, top, from, isRefused, font };
}

try {
  // Gliding pieces make each frame far slower to draw.
  const features = [{ name: "prefers-reduced-motion", value: "reduce" }];
  if (!isThorough) await tell("Emulation.setEmulatedMedia", { features });
  await visit();
  await expectSoon(`${find(".figures dd")}?.textContent`, "0");
  for (const dishes of ["four", "twelve"]) {
    const last = await open(dishes);

    // At the very end of the page, the browser can't scroll to make up for a refusal until later.
    await check({ last, width: 390, height: 1400, watched: ".diagram", top: 0, from: 2, isRefused: true });
    for (const watched of [".chart", ".diagram"]) {
      const sample = dishes === "four" ? widths : [320, 768];
      for (const width of isThorough ? widths.flatMap(width => Array(4).fill(width)) : sample) {
        await check(drawnView(last, width, watched));
      }

      for (const width of isThorough ? [320, 360, 390, 620] : []) {
        for (const top of [60, 100, 150, 250]) {
          await check({ last, width, height: 800, watched, top, from: last, isRefused: false });
        }
      }
    }
  }

  assert.deepEqual(failures, []);
} finally {
  await close();
}
