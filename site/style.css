@import "stet/look";

@palette { color: #e8a04c; gray: warm }

:root {
  --font-heading: "Iowan Old Style", "Palatino Linotype", Palatino, Georgia, serif;
  --gold: #f5c15d;

  /* Each of these heights is a sum, rounded, so it has to change when one of its parts does. */

  /* The page's padding (2 × 0.75), the header (2.85) and the gap below it (0.75). */
  --around-panel: 5.1rem;

  /* The same (5.1), the sentence with its margin (3.5), and 1.9 to spare. */
  --around-picture: 10.5rem;

  /* On a phone on its side: the padding (2 × 0.4), the header (2.85), the gap (0.4), and three lines
     of the sentence with its margin (3.75). */
  --around-picture-sideways: 7.75rem;

  /* The desert's panel: its controls (9.3), the score (5.1), the ledger (7.4), the buttons (5.7), the
     result (6) and the gaps between them (4 × 1.25). */
  --tallest-panel: 38.5rem;
}

/* The picture is as large as the window's height allows, with the panel beside it. */
main {
  display: grid;
  grid-template-columns: minmax(0, max(26rem, (100dvh - var(--around-picture)) * 1.5)) 17rem;
  gap: 0.75rem 1.5rem;
  place-content: center;
  min-height: 100dvh;
  padding: 0.75rem 1.25rem;
  background: radial-gradient(120% 90% at 35% 20%, #33201b, #190f0e);

  /* If the browser scrolled to follow words that shift, the buttons would go too. */
  overflow-anchor: none;
}

main > header {
  grid-column: 1 / -1;
  display: flex;
  flex-wrap: wrap;
  align-items: center;
  gap: 0.5rem 1.5rem;
}

h1 {
  margin: 0 auto 0 0;
  color: #f7dcb8;
  font: 400 1.5rem var(--font-heading);
  letter-spacing: 0.14em;
  text-transform: uppercase;
}

canvas {
  display: block;
  width: 100%;
  height: auto;
  aspect-ratio: 3 / 2;
  border-radius: 0.6rem;
  box-shadow: 0 0.5rem 2rem #0008;
  touch-action: manipulation;
  -webkit-tap-highlight-color: transparent;
}

[role="application"] { border-radius: 0.6rem; }
canvas.ready { cursor: pointer; }

.stage { display: grid; grid-template-columns: minmax(0, 1fr); align-content: start; margin: 0; padding: 0; }

/* An unseen sentence holds the room, so that a real one never moves the buttons. It's `longest` in
   words.stet. */
.stage::after { content: attr(data-longest); visibility: hidden; }
.stage > p, .stage::after {
  grid-area: 2 / 1;
  display: grid;
  place-content: center;
  min-height: 3.25rem;
  margin: 0.25rem 0 0;
  color: #f7dcb8;
  font: 1.15rem/1.3 var(--font-heading);
  text-align: center;
}

/* It's as tall on every site, so that choosing one doesn't move the plaques of a centered page. */
aside {
  display: flex;
  flex-direction: column;
  gap: 1.25rem;
  min-height: min(var(--tallest-panel), 100dvh - var(--around-panel));
}
aside h2 { margin: 0 0 0.5rem; color: var(--gold); font: 400 1.6rem/1.15 var(--font-heading); }
aside hgroup p { color: #d8c3b0; font-size: 0.95rem; line-height: 1.45; }
aside dl, aside dd { margin: 0; }
aside dt { color: #c4ab97; }
aside dd { font-variant-numeric: tabular-nums lining-nums; }

.score {
  display: flex;
  justify-content: space-between;
  padding: 0.75rem 0.25rem;
  border-block: 1px solid #ffffff1f;
  text-align: center;
}
.score div { display: block; }
.score dt { font-size: 0.72rem; letter-spacing: 0.1em; text-transform: uppercase; }
.score dd { font-family: var(--font-heading); font-size: 2.1rem; line-height: 1.15; }

.waste { --swatch: #d5784a; }
.rubble { --swatch: #ecd0a4; }
.carted { --swatch: #75625a; }
.way { --swatch: #3c2c28; }
.way.open { --swatch: #7fe9dc; }
.bar { display: flex; height: 0.6rem; margin-bottom: 0.75rem; border-radius: 1rem; overflow: hidden; }
.bar span { background: var(--swatch); transition: flex-grow 0.6s; }
.ledger dl { display: flex; flex-direction: column; gap: 0.3rem; }
.ledger dl div { display: flex; justify-content: space-between; align-items: baseline; }
.ledger dt::before {
  content: "";
  display: inline-block;
  width: 0.65rem;
  height: 0.65rem;
  margin-right: 0.5rem;
  border-radius: 50%;
  background: var(--swatch);
}

.buttons { display: grid; grid-template-columns: 1fr 1fr; gap: 0.5rem; }
:is(.buttons, .compass) button { min-height: 2.6rem; border-color: #ffffff26; background: #ffffff0d; }
:is(.buttons, .compass) button:enabled:hover { background: #ffffff1f; }

/* A notice that one press brings up may lie over the button, so it lets the next press through. */
main:has(.buttons :focus) .toasts { pointer-events: none; }
.toasts button { pointer-events: auto; }

.compass { display: flex; flex-wrap: wrap; gap: 0.5rem; }
.compass header, .compass .grades { width: 100%; }
.compass header { display: flex; align-items: center; gap: 0.6rem; }
.compass h2 { margin: 0; }
.compass .stars { font-size: 0.95rem; }
.compass form { flex: 1; display: flex; flex-direction: row; gap: 0.25rem; }
.compass input { flex: 1; width: 0; height: auto; border-color: #ffffff26; background: #0003; font-size: 1rem; }

.grades { display: grid; grid-template-columns: repeat(3, 1fr); gap: 0.5rem; }
.grades button { display: grid; justify-items: center; gap: 0; height: auto; padding: 0.3rem 0; line-height: 1.25; }
.compass .grades [aria-current="true"] { border-color: var(--gold); background: #f5c15d1f; color: var(--gold); }
.grades strong { font: 400 1.05rem/1.3 var(--font-heading); }
.grades small { display: flex; align-items: center; gap: 0.2em; color: #d8c3b0; font-size: 0.75rem; }
.grades svg { width: 0.9em; height: 0.9em; color: var(--gold); fill: currentColor; }

.sites { display: flex; gap: 0.3rem; border: 0; box-shadow: none; overflow: visible; }
.sites button {
  flex: 1;
  justify-content: center;
  box-shadow: none;
  padding: 0.3rem 0.4rem 0.4rem;
  border: 1px solid #ffffff1a;
  border-radius: 0.9rem 0.9rem 0.2rem 0.2rem;
  font: 1.1rem/1.2 var(--font-heading);
  font-variant-numeric: lining-nums;
}
.sites button:hover { background: #ffffff14; }
.sites button[aria-selected="true"] { border-color: var(--gold); background: #f5c15d1f; color: var(--gold); }
.plaque > svg { width: 1.4rem; height: 1.4rem; }
.plaque { display: grid; justify-items: center; gap: 0.1rem; }

.stars { display: flex; color: #5d4840; font-size: 0.6rem; }
.stars svg { display: block; width: 1em; height: 1em; fill: currentColor; }
.stars .earned { color: var(--gold); }

/* The result comes after the buttons, and has its room even before a win. If the page's height
   changed, they would move as it's centered, scrolled back or given a scroll bar. */
.result, .room-for-result { height: 6rem; }
.result {
  display: grid;
  grid-template-columns: auto auto;
  place-content: center space-evenly;
  gap: 0.25rem 0.5rem;
  padding: 0 0.5rem;
  border: 1px solid #f5c15d66;
  border-radius: 0.6rem;
  background: #f5c15d14;
  text-align: center;
}
.result p { grid-area: 2 / span 2; margin: 0; line-height: 1.3; text-wrap: balance; }
.result .stars { justify-content: center; align-items: center; gap: 0.3rem; font-size: 1.75rem; }

.tools { display: flex; }
.tools button:not(:hover) { background: none; }
.tools svg { width: 1.25rem; height: 1.25rem; }

.help { width: min(38rem, 100vw - 1.5rem); max-width: none; background: #281a17; line-height: 1.5; }
.help h2 { color: var(--gold); font: 400 1.6rem var(--font-heading); outline: none; }
.help li + li { margin-top: 0.4rem; }
.help strong { color: #f7dcb8; }
.help .shortcuts { display: flex; flex-wrap: wrap; gap: 0.25rem 1.25rem; }

@media (max-width: 46rem), (orientation: portrait) {
  main { grid-template-columns: minmax(0, 1fr); align-content: start; padding: 0.5rem; }
  main > header { column-gap: 0.5rem; }
  h1 { font-size: 1.05rem; }
  .stage > p, .stage::after { min-height: 4rem; font-size: 1rem; }
  aside { min-height: 0; padding-inline: 0.5rem; }
  .result, .buttons { order: -1; }
  .sites { order: 1; width: 100%; gap: 0.2rem; }
  .sites button { padding-inline: 0; }
}

/* At the bottom of a phone, a toast would lie over the number's field, or under the keyboard. */
@media (max-width: 46rem), (max-height: 32rem) {
  .toasts { --toasts-inset: 0.5rem 1rem auto auto; }
}

/* A phone on its side needs the picture, three lines of its sentence and Undo all in view. */
@media (max-height: 32rem) and (orientation: landscape) {
  main {
    grid-template-columns: minmax(0, calc((100dvh - var(--around-picture-sideways)) * 1.5)) 17rem;
    align-content: start;
    gap: 0.4rem 1rem;
    padding: 0.4rem;
  }
  main > header { flex-wrap: nowrap; gap: 0.5rem; }
  h1 { font-size: 0.85rem; }
  .stage > p, .stage::after { min-height: 2.4rem; font-size: 0.9rem; }
  aside { gap: 0.6rem; }
  .result, .buttons, .score { order: -1; }
}

/* With forced colors, a star's shape says whether it's earned. The look leaves a control that's
   chosen to color itself, so it has to be given the system's colors. */
@media (forced-colors: active) {
  .stars, .stars .earned, .grades small, .grades svg { color: inherit; }
  .stars :not(.earned) svg { fill: none; }
  button:is([aria-selected="true"], [aria-current="true"], [aria-pressed="true"]) {
    border-color: Highlight !important;
    background: Highlight !important;
    color: HighlightText !important;
  }
}
