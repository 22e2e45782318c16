@import "stet/look";

@palette { color: #e0a458; gray: warm }

html, body { margin: 0; height: 100%; overflow: hidden; background: #06100c; }

main > canvas {
  position: fixed; inset: 0; width: 100%; height: 100%;
  touch-action: none; cursor: crosshair; outline-offset: -3px;
}

/* The header, the panels beside the river and the footer each have a row, so none covers another. */
main {
  position: fixed; inset: 0; padding: 0.75rem;
  display: grid; grid-template: auto minmax(0, 1fr) auto / minmax(0, 1fr); gap: 0.5rem;
}
main > header, main > footer, .beside {
  position: relative; pointer-events: none; display: flex; justify-content: space-between; gap: 0.5rem;
}
main > header { align-items: start; }
main > footer { align-items: end; justify-content: end; }
.beside { flex-direction: row-reverse; align-items: start; }
.beside > * { pointer-events: auto; }

/* The panels lie over the forest, and leave the river clear. */
.glass {
  color: #f7efe0; background: rgb(8 18 14 / 0.78); backdrop-filter: blur(8px);
  border-radius: 0.8rem; box-shadow: 0 0 0 1px rgb(255 255 255 / 0.1);
}

[role="toolbar"] { --gap: 0.2rem; flex: none; flex-wrap: nowrap; padding: 0.3rem; pointer-events: auto; }
[role="toolbar"] [aria-pressed="true"] { color: #21140a; background: #f0c98c; }

/* There's always room for the longest hint, so a change of tool doesn't move the card above it. */
.hints { display: grid; place-items: end start; margin-right: auto; }
.hint:not(.glass) { visibility: hidden; }
.hint { grid-area: 1 / 1; margin: 0; padding: 0.45rem 0.8rem; font-size: 0.9rem; }
.notice { position: fixed; inset: 40% 1rem auto; text-align: center; }
main:has(.notice) canvas { cursor: default; outline: none; }
.toasts { --toasts-inset: auto 0.75rem 4.25rem auto; }

/* In a small window a message can lie over the sandbar that it's about, and a press still sinks that. */
main:has([data-tip="Sandbar"][aria-pressed="true"]) :is(.toasts, .toast) { pointer-events: none; }
.toast button { pointer-events: auto; }

h1 { margin: 0; padding: 0.4rem 0.9rem; font: italic 500 clamp(1rem, 2.2vw, 1.5rem) / 1.25 Georgia, serif; }

.census { flex: none; width: 15rem; padding: 0.35rem 0.7rem 0.3rem; }
.census h2 { margin: 0; font-size: 0.7rem; font-weight: 400; opacity: 0.75; }
.census .bars { display: flex; align-items: end; gap: 3px; height: 1.6rem; }
.census .bars span { flex: 1; min-height: 3px; border-radius: 2px 2px 0 0; transition: height 0.3s; }
.census ul { display: flex; justify-content: space-between; margin: 0; padding: 0.2rem 0 0; list-style: none; font-size: 0.8rem; }
.census li { margin: 0; font-variant-numeric: tabular-nums; }

.season {
  display: grid; grid-template-columns: 1fr 1fr; gap: 0 0.8rem; flex: 0 1 19rem;
  padding: 0.3rem 0.7rem 0.45rem; font-size: 0.8rem; font-variant-numeric: tabular-nums;
}
.season p { grid-column: 1 / -1; margin: 0; font-size: inherit; }
.gauge { display: grid; grid-template-columns: 1fr auto; gap: 0.1rem 0.3rem; font-size: 0.7rem; white-space: nowrap; }
.gauge meter { grid-column: 1 / -1; width: 100%; height: 0.4rem; }
.gauge meter::-webkit-meter-optimum-value { background: #7fd04a; }
.gauge meter::-moz-meter-bar { background: #7fd04a; }

/* The list scrolls if there isn't room for all of it. */
.shoals { flex: none; display: flex; flex-direction: column; min-height: 0; max-height: 100%; overflow: hidden; }
.shoals > button { flex: none; justify-content: space-between; border-radius: inherit; outline-offset: -2px; color: inherit; }
.shoals > div { min-height: 0; margin: 0; padding: 0; overflow: auto; border: 0; border-radius: 0; background: none; }
/* Its headings are only for screen readers, since each row explains itself. */
.shoals thead { position: absolute; clip-path: inset(50%); }
.shoals tr { --row-background: transparent; }
.shoals tr:hover { --row-background: rgb(255 255 255 / 0.1); }
.shoals td { height: 1.5rem; padding: 0 0.6rem; border: 0; font-size: 0.8rem; white-space: nowrap; }
.shoals td:last-child { min-width: 5rem; }

.fish-card {
  position: relative; margin-top: auto; width: min(26rem, 100%); max-height: 100%;
  display: grid; gap: 0.4rem 0.6rem;
  grid-template: "title title" auto "feeding chart" auto "feeding sums" minmax(0, 1fr) / 4rem minmax(0, 1fr);
  padding: 0.6rem 0.8rem; font-size: 0.8rem; font-variant-numeric: tabular-nums;
}
.fish-card h2 { grid-area: title; margin: 0 1.5rem 0 0; font-size: 0.95rem; }
.fish-card > button { position: absolute; top: 0.3rem; right: 0.3rem; }
.fish-card dl { display: grid; grid-template-columns: auto 1fr; align-items: center; gap: 0.15rem 0.6rem; margin: 0; }
.fish-card dt, .fish-card dd, .fish-card p { margin: 0; font-size: inherit; }
/* The card grows upward as its lines wrap, so the close-up and Feed stay put in the bottom corner.
   Messages come on the other side, and stop short of them. */
.feeding { grid-area: feeding; align-self: end; display: grid; gap: 0.3rem; }
.feeding canvas { width: 4rem; height: 4rem; border-radius: 0.4rem; outline: 1px solid rgb(255 255 255 / 0.2); }
.feeding button { padding-inline: 0; touch-action: manipulation; }
main:has(.fish-card) .toasts { max-width: calc(100vw - 7rem); }
/* Only text that's larger than usual needs to scroll. The padding is for a font with long descenders. */
.sums { overflow-y: auto; padding-bottom: 2px; margin-bottom: -2px; }
.strip { display: flex; height: 0.8rem; overflow: hidden; border-radius: 3px; outline: 1px solid rgb(255 255 255 / 0.2); }
.strip span, .energy meter { flex: 1; }
.fish-card .time-axis { grid-column: 2; display: flex; justify-content: space-between; font-size: 0.7rem; line-height: 1; }
.energy { display: flex; align-items: center; gap: 0.5rem; }

/* In a wide window the list and the card go into the corners, over the forest. That keeps the list
   off the first sandbar's lee, which begins 240 pixels down at 1280 x 720. */
@media (min-width: 1100px) and (min-height: 481px) {
  main > header { margin-right: 16rem; }
  .shoals { position: fixed; top: 0.75rem; right: 0.75rem; width: 15.5rem; }
  .shoals td { height: 1.4rem; }
  .fish-card { position: fixed; bottom: 0.75rem; left: 0.75rem; }
  main:has(.fish-card) > footer { margin-left: 26.5rem; }
}

/* A small window, as in shoal_list.stet. */
@media (max-width: 700px), (max-height: 480px) {
  h1 { padding-inline: 0.6rem; font-size: 1rem; }
  .census { width: 12rem; padding-inline: 0.5rem; }
  .census h2 { font-size: 0.65rem; }
  .census ul { font-size: 0.75rem; }
  .hint { font-size: 0.75rem; }
  main:has(.fish-card) .hints { display: none; }
}

@media (max-width: 700px) and (orientation: portrait) {
  main > header { display: grid; grid-template-columns: auto auto; }
  .season { grid-area: 2 / 1 / 3 / 3; }
  .beside { flex-direction: column; }
  .shoals { flex: 0 1 auto; align-self: end; }
  main > footer { flex-direction: column; align-items: center; }
  .hints { margin: 0; justify-items: center; }
  .hint { font-size: 0.8rem; text-align: center; }
  .toasts { --toasts-inset: auto 0.75rem 8rem auto; }
}

@media (max-width: 440px) {
  main { padding: 0.5rem; gap: 0.4rem; }
  h1 { font-size: 0.9rem; }
  [role="toolbar"] { --gap: 0; }
  [role="toolbar"] button:not(.icon) { padding-inline: 0.4rem; gap: 0.2rem; font-size: 0.8rem; }
}

/* A phone on its side. At 568 x 300 this leaves room for the card's longest lines, beside the open list. */
@media (max-height: 480px) {
  main { padding: 0.35rem; gap: 0.3rem; }
  main > header, .beside { gap: 0.3rem; }
  h1 { font-size: 0.9rem; }
  .season { min-width: 16rem; font-size: 0.75rem; }
  .census h2 { display: none; }
  [role="toolbar"] { padding: 0.15rem; }
  .shoals td { height: 1.3rem; padding-inline: 0.35rem; font-size: 0.75rem; }
  .shoals td:last-child { min-width: 4.25rem; }
  .fish-card { width: min(30rem, 100%); padding: 0.35rem 0.5rem; gap: 0.25rem 0.5rem; font-size: 0.75rem; line-height: 1.2; }
  .fish-card h2 { font-size: 0.85rem; }
  .fish-card > button { top: 0; right: 0; }
}
