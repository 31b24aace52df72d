@import "stet/look";

@palette { color: #2f6f6b; gray: warm }

:root {
  --font-heading: "Iowan Old Style", "Palatino Linotype", Palatino, Georgia, serif;
  --paper: light-dark(#f7f1e6, #171513);
  --panel: light-dark(#fffdf8, #211e1b);
  --rule: light-dark(#e6dcca, #3a352f);
  --cream: #f8efdd;
  --stamp: #2a2018;
  --wood: #a9743f;

  /* A miss takes the color of whichever piece is the larger. */
  --lid: #eda672;
  --bowl: #94c6de;
  --fit: #f6d353;
  --lid-ink: light-dark(#a04f18, #eda672);
  --bowl-ink: light-dark(#256688, #94c6de);
}

html, body { background: var(--paper) }

/* In a grid, the slider could only stick within its own row. */
main {
  --winder-height: 0px;
  display: flex;
  flex-direction: column;
  gap: 14px;
  max-width: 1280px;
  margin-inline: auto;
  padding: 16px clamp(10px, 2.5vw, 32px) 48px;
}

main.finished { --winder-height: 48px }

/* As a game is wound back, the browser mustn't scroll to follow something such as a gliding piece. */
html:has(.finished) { overflow-anchor: none }

/* What's scrolled to stops short of the slider, which a padding on the window would count as hidden. */
#timeline, .winder ~ * :is(button, input, select, [tabindex]) { scroll-margin-top: calc(var(--winder-height) + 6px) }

h2, h3 { font-family: var(--font-heading) }
h1 { font-size: 1.9rem; line-height: 1.15 }

.masthead { display: flex; flex-wrap: wrap; gap: 10px 24px; align-items: center; justify-content: space-between }
.masthead hgroup { flex: 1 1 20rem }

.cupboard {
  display: grid;
  grid-template-columns: minmax(0, 1fr) 290px;
  gap: 10px;
  padding: 10px;
  border-radius: 14px;
  color: var(--cream);
  background: repeating-linear-gradient(1deg, #0000 0 5px, #0000000d 5px 6px), var(--wood);
  box-shadow: inset 0 1px #fff5, 0 8px 18px -8px #3d240ea0;
}

.cupboard > * {
  border-radius: 6px;
  background: repeating-linear-gradient(90deg, #0000 0 70px, #0002 70px 72px), #23443f;
  box-shadow: inset 0 6px 16px #0008;
}

.cupboard :focus-visible { outline: 2px solid var(--cream) }

/* The plank is a background that repeats, so that each row has one when a shelf wraps. */
.shelf {
  --across: max(var(--count), 7);
  --row: 104px;
  display: flex;
  flex-wrap: wrap;
  justify-content: center;
  padding-inline: 10px;
  background: linear-gradient(to top, #0004 4px, #8a5a2c 4px 11px, #c8945a 11px 14px, #0000 14px) top / 100% var(--row);
}

.piece {
  display: flex;
  align-items: end;
  justify-content: center;
  width: calc(100% / var(--across));
  height: calc(var(--row) - 14px);
  margin-bottom: 14px;
  padding: 0 2px;
  background: none;
}

.piece svg { width: 100%; max-height: 100%; overflow: visible }

.panels { display: grid; grid-template-columns: minmax(0, 2.15fr) minmax(320px, 1fr); gap: 14px }

.panel {
  --background: var(--panel);
  display: flex;
  flex-direction: column;
  gap: 6px;
  padding: 12px 16px;
  border: 1px solid var(--rule);
  border-radius: 12px;
  background: var(--panel);
}

.panel > footer { margin-top: auto }
.panel > header { display: flex; flex-wrap: wrap; gap: 4px 14px; align-items: center }
.panel h2 { margin: 0 auto 0 0; font-size: 1.2rem }

.legend { display: flex; flex-wrap: wrap; gap: 4px 12px; justify-content: center; color: var(--muted-foreground); font-size: 0.8rem }
.legend span { display: flex; gap: 5px; align-items: center }
.legend i { width: 16px; height: 16px; border-radius: 4px; font-style: normal; line-height: 16px; text-align: center }

@media (max-width: 900px) {
  .panels { grid-template-columns: minmax(0, 1fr) }
  .cupboard { grid-template-columns: minmax(0, 1fr); gap: 7px; padding: 7px }
}

@media (max-width: 620px) {
  .shelf { --across: max(var(--count) / 2, 4); --row: 72px }
}

@media (prefers-reduced-motion: reduce) {
  * { animation-duration: 0s !important; animation-delay: 0s !important; transition: none !important }
}
