/* Each part of the page has all of its rules together, with those for other windows last. These are
   the kinds of window, and one may be of several kinds:

     wide      at least 1100 wide and 481 high. The list and the card go into opposite corners.
     small     at most 700 wide or 480 high. The list begins folded, as shoal_list.stet also knows.
     upright   at most 700 wide, and no wider than it's high. The panels stack.
     narrow    at most 440 wide.
     short     at most 480 high, like a phone on its side. Everything is tighter, so that at
               568 x 300 the card's longest lines fit beside the open list.

   page_tests/layout.tests tries the windows on each side of those sizes. */
@import "stet/look";

@palette { color: #e0a458; gray: warm }

/* ## The page */

html, body { margin: 0; height: 100%; overflow: hidden; background: #06100c; }

/* The header, the panels beside the river and the footer each have a row, so none covers another.
   The sizes here are those that one part has to leave room for in another. */
main {
  --page-margin: 0.75rem;
  --row-gap: 0.5rem;
  --list-width: 15.5rem;
  --card-width: 26rem;
  --close-up-size: 4rem;

  position: fixed; inset: 0; padding: var(--page-margin);
  display: grid; grid-template: auto minmax(0, 1fr) auto / minmax(0, 1fr); gap: var(--row-gap);
}

/* A press goes through the rows to the river, unless it's on a control, the list or the card. */
main > header, .beside, main > footer {
  position: relative; pointer-events: none; display: flex; justify-content: space-between; gap: 0.5rem;
}
.beside { flex-direction: row-reverse; align-items: start; }
.beside > * { pointer-events: auto; }

/* A panel can lie over the forest or either river, so it's dark enough to be read on any of them. */
.glass {
  color: #f7efe0; background: rgb(8 18 14 / 0.78); backdrop-filter: blur(8px);
  border-radius: 0.8rem; box-shadow: 0 0 0 1px rgb(255 255 255 / 0.1);
}

@media (max-width: 700px) and (orientation: portrait) {
  .beside { flex-direction: column; }
}
@media (max-width: 440px) {
  main { --page-margin: 0.5rem; --row-gap: 0.4rem; }
}
@media (max-height: 480px) {
  main { --page-margin: 0.35rem; --row-gap: 0.3rem; }
  .beside { gap: 0.3rem; }
}

/* ## The river, and the notice that takes its place */

main > canvas {
  position: fixed; inset: 0; width: 100%; height: 100%;
  touch-action: none; cursor: crosshair; outline-offset: -3px;
}
.notice { position: fixed; inset: 40% 1rem auto; text-align: center; }
main:has(.notice) canvas { cursor: default; outline: none; }

/* ## The header: the title, the season and the census */

main > header { align-items: start; }

h1 { margin: 0; padding: 0.4rem 0.9rem; font: italic 500 clamp(1rem, 2.2vw, 1.5rem) / 1.25 Georgia, serif; }

.season {
  display: grid; grid-template-columns: 1fr 1fr; gap: 0 0.8rem; flex: 0 1 19rem;
  padding: 0.3rem 0.7rem 0.45rem; font-size: 0.8rem; font-variant-numeric: tabular-nums;
}
.season p { grid-column: 1 / -1; margin: 0; font-size: inherit; }
.gauge { display: grid; grid-template-columns: 1fr auto; gap: 0.1rem 0.3rem; font-size: 0.7rem; white-space: nowrap; }
.gauge meter { grid-column: 1 / -1; width: 100%; height: 0.4rem; }
.gauge meter::-webkit-meter-optimum-value { background: #7fd04a; }
.gauge meter::-moz-meter-bar { background: #7fd04a; }

.census { flex: none; width: 15rem; padding: 0.35rem 0.7rem 0.3rem; }
.census h2 { margin: 0; font-size: 0.7rem; font-weight: 400; opacity: 0.75; }
.census .bars { display: flex; align-items: end; gap: 3px; height: 1.6rem; }
.census .bars span { flex: 1; min-height: 3px; border-radius: 2px 2px 0 0; transition: height 0.3s; }
.census ul { display: flex; justify-content: space-between; margin: 0; padding: 0.2rem 0 0; list-style: none; font-size: 0.8rem; }
.census li { margin: 0; font-variant-numeric: tabular-nums; }

@media (min-width: 1100px) and (min-height: 481px) {
  main > header { margin-right: calc(var(--list-width) + var(--row-gap)); }
}
@media (max-width: 700px), (max-height: 480px) {
  h1 { padding-inline: 0.6rem; font-size: 1rem; }
  .census { width: 12rem; padding-inline: 0.5rem; }
  .census h2 { font-size: 0.65rem; }
  .census ul { font-size: 0.75rem; }
}
@media (max-width: 700px) and (orientation: portrait) {
  main > header { display: grid; grid-template-columns: auto auto; }
  .season { grid-area: 2 / 1 / 3 / 3; }
}
@media (max-width: 440px) {
  h1 { font-size: 0.9rem; }
}
@media (max-height: 480px) {
  main > header { gap: 0.3rem; }
  h1 { font-size: 0.9rem; }
  .season { min-width: 16rem; font-size: 0.75rem; }
  .census h2 { display: none; }
}

/* ## The list of shoals */

/* It scrolls if there isn't room for all of it. */
.shoals { flex: none; display: flex; flex-direction: column; min-height: 0; max-height: 100%; overflow: hidden; }
.shoals > button { flex: none; justify-content: space-between; border-radius: inherit; outline-offset: -2px; color: inherit; }
.shoals > div { min-height: 0; margin: 0; padding: 0; overflow: auto; border: 0; border-radius: 0; background: none; }
/* Its headings are only for screen readers, since each row explains itself. */
.shoals thead { position: absolute; clip-path: inset(50%); }
.shoals tr { --row-background: transparent; }
.shoals tr:hover { --row-background: rgb(255 255 255 / 0.1); }
.shoals td { height: 1.5rem; padding: 0 0.6rem; border: 0; font-size: 0.8rem; white-space: nowrap; }
.shoals td:last-child { min-width: 5rem; }

/* In the corner it keeps off the first sandbar's lee, which begins 240 pixels down at 1280 x 720. */
@media (min-width: 1100px) and (min-height: 481px) {
  .shoals { position: fixed; top: var(--page-margin); right: var(--page-margin); width: var(--list-width); }
  .shoals td { height: 1.4rem; }
}
@media (max-width: 700px) and (orientation: portrait) {
  .shoals { flex: 0 1 auto; align-self: end; }
}
@media (max-height: 480px) {
  .shoals td { height: 1.3rem; padding-inline: 0.35rem; font-size: 0.75rem; }
  .shoals td:last-child { min-width: 4.25rem; }
}

/* ## The followed fish's card */

.fish-card {
  position: relative; margin-top: auto; width: min(var(--card-width), 100%); max-height: 100%;
  display: grid; gap: 0.4rem 0.6rem;
  grid-template: "title title" auto "feeding chart" auto "feeding sums" minmax(0, 1fr) / var(--close-up-size) minmax(0, 1fr);
  padding: 0.6rem 0.8rem; font-size: 0.8rem; font-variant-numeric: tabular-nums;
}
.fish-card h2 { grid-area: title; margin: 0 1.5rem 0 0; font-size: 0.95rem; }
.fish-card > button { position: absolute; top: 0.3rem; right: 0.3rem; }
.fish-card dl { display: grid; grid-template-columns: auto 1fr; align-items: center; gap: 0.15rem 0.6rem; margin: 0; }
.fish-card dt, .fish-card dd, .fish-card p { margin: 0; font-size: inherit; }

.strip { display: flex; height: 0.8rem; overflow: hidden; border-radius: 3px; outline: 1px solid rgb(255 255 255 / 0.2); }
.strip span, .energy meter { flex: 1; }
.fish-card .time-axis { grid-column: 2; display: flex; justify-content: space-between; font-size: 0.7rem; line-height: 1; }
.energy { display: flex; align-items: center; gap: 0.5rem; }

/* The card grows upward as its lines wrap, so the close-up and Feed stay put in the bottom corner. */
.feeding { grid-area: feeding; align-self: end; display: grid; gap: 0.3rem; }
.feeding canvas {
  width: var(--close-up-size); height: var(--close-up-size);
  border-radius: 0.4rem; outline: 1px solid rgb(255 255 255 / 0.2);
}
.feeding button { padding-inline: 0; touch-action: manipulation; }

/* Only text that's larger than usual needs to scroll. The padding is for a font with long descenders. */
.sums { overflow-y: auto; padding-bottom: 2px; margin-bottom: -2px; }

@media (min-width: 1100px) and (min-height: 481px) {
  .fish-card { position: fixed; bottom: var(--page-margin); left: var(--page-margin); }
}
@media (max-height: 480px) {
  .fish-card { --card-width: 30rem; padding: 0.35rem 0.5rem; gap: 0.25rem 0.5rem; font-size: 0.75rem; line-height: 1.2; }
  .fish-card h2 { font-size: 0.85rem; }
  .fish-card > button { top: 0; right: 0; }
}

/* ## The footer: the tool's hint and the toolbar */

main > footer { align-items: end; justify-content: end; }

/* The hints all lie in one cell, so there's always room for the longest, and a change of tool doesn't
   move the card above them. */
.hints { display: grid; place-items: end start; margin-right: auto; }
.hint { grid-area: 1 / 1; margin: 0; padding: 0.45rem 0.8rem; font-size: 0.9rem; }
.hint:not(.current) { visibility: hidden; }

[role="toolbar"] { --gap: 0.2rem; flex: none; flex-wrap: nowrap; padding: 0.3rem; pointer-events: auto; }
[role="toolbar"] [aria-pressed="true"] { color: #21140a; background: #f0c98c; }

@media (min-width: 1100px) and (min-height: 481px) {
  main:has(.fish-card) > footer { margin-left: calc(var(--card-width) + var(--row-gap)); }
}
@media (max-width: 700px), (max-height: 480px) {
  .hint { font-size: 0.75rem; }
  main:has(.fish-card) .hints { display: none; }
}
@media (max-width: 700px) and (orientation: portrait) {
  main > footer { flex-direction: column; align-items: center; }
  .hints { margin: 0; justify-items: center; }
  .hint { font-size: 0.8rem; text-align: center; }
}
@media (max-width: 440px) {
  [role="toolbar"] { --gap: 0; }
  [role="toolbar"] button:not(.icon) { padding-inline: 0.4rem; gap: 0.2rem; font-size: 0.8rem; }
}
@media (max-height: 480px) {
  [role="toolbar"] { padding: 0.15rem; }
}

/* ## Messages */

/* They come on the right, above the footer, and stop short of the close-up. The 3rem are the margins
   on both sides of the window, and the space on both sides of the close-up. */
.toasts { --toasts-inset: auto 0.75rem 4.25rem auto; }
main:has(.fish-card) .toasts { max-width: calc(100vw - var(--close-up-size) - 3rem); }

/* In a small window a message can lie over the sandbar that it's about, and a press still sinks that. */
main.holding-sandbar :is(.toasts, .toast) { pointer-events: none; }
.toast button { pointer-events: auto; }

@media (max-width: 700px) and (orientation: portrait) {
  .toasts { --toasts-inset: auto 0.75rem 8rem auto; }
}
