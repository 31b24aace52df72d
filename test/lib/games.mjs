// The steps that the scripts share, to give the page a game and wind it back.
import { find, firstTab } from "./chromium.mjs";

// It has four bowls, wastes its 3rd, 7th and 11th tries, and ends with two sure fits.
export const carelessGame = "A1 A2 A1 A3 A4 B3 B4 B1 B2 C1 D1 C4 D2";

// "A1 B12" is lid A on bowl 1, and then lid B on bowl 12.
export const pairsOf = tries =>
  tries.split(/\s+/).map(name => ({ lid: name.charCodeAt(0) - 65, bowl: name.slice(1) - 1 }));

export const saveOf = (dishes, tries) => JSON.stringify({ dishes, tries: pairsOf(tries) });

// Like `find`, these give code for a tab to evaluate.
export const savedTries = `(JSON.parse(localStorage.game ?? "{}").tries ?? [])
  .map(pair => String.fromCharCode(65 + pair.lid) + (pair.bowl + 1))`;
export const slider = find(".winder input");
export const windTo = tries =>
  `${slider}.value = ${tries}, ${slider}.dispatchEvent(new Event("input", { bubbles: true }))`;
export const strikeOut = `${find("#timeline footer > button:last-child")}.click()`;

// The old page is emptied first, so that nothing on it is taken for the new one's.
export async function reload(tab = firstTab) {
  await tab.evaluate("document.body.replaceChildren()");
  await tab.visit();
}

// Reloads with just these texts in storage, such as `{ game: saveOf("four", "A1") }`.
export async function reloadWith(stored) {
  await firstTab.evaluate(`localStorage.clear(), Object.assign(localStorage, ${JSON.stringify(stored)})`);
  await reload();
}
