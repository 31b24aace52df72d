#!/usr/bin/env node
// Plays the built site that SITE names, in Chromium. The page tests never load those files.
import { close, evaluate, expectSoon, expectText, find, visit } from "./lib/chromium.mjs";
import { reload } from "./lib/games.mjs";

try {
  await visit();
  for (const [at, letter] of [..."ABCDEFGHIJKL"].entries()) {
    // The first screen is there before its script has started, so a click may need repeating.
    const lid = find(`[aria-label="Lid ${letter}"]`);
    await expectSoon(`${lid}.ariaPressed === "true" || ${lid}.click()`, true);
    await evaluate(`${find(`#bowl-${at}`)}.click()`);
    const verb = at % 2 === 0 ? "falls into" : "overhangs";
    await expectText(".close-up strong", `Lid ${letter} ${verb} bowl ${at + 1}`);
  }

  // That first screen has Deduce on, so the script has to turn it off again.
  const deduce = find("#grid-title + label input");
  await evaluate(`${deduce}.click()`);
  await reload();
  await expectText(".figures dd", "12");
  await expectSoon(`${deduce}.checked`, false);
  await expectSoon(`document.querySelectorAll(".thread").length`, 12);
  await expectText(".close-up strong", "Lid L overhangs bowl 12");
} finally {
  await close();
}
