@import "stet/look";

@palette { color: #b86a00; gray: warm }

:root {
  --paper: #fff8e6;
  --ink: #33220f;
  --marigold: #f7b733;
  --radius: 10px;
  --font-heading: "Iowan Old Style", "Palatino Linotype", Palatino, Georgia, serif;
}

html, body { margin: 0; height: 100%; overflow: hidden; }
canvas { position: fixed; inset: 0; width: 100%; height: 100%; touch-action: none; outline-offset: -3px; }

.panel {
  color: var(--ink);
  background: rgb(255 248 230 / 0.93);
  border-radius: 14px;
  box-shadow: 0 2px 10px rgb(30 20 0 / 0.3);
}

.no-gpu { position: fixed; top: 45%; left: 50%; translate: -50%; padding: 1rem; }

/* The header, a card and the footer each have a row, so that none can cover another. */
.panels {
  position: fixed; inset: 0.6rem;
  display: grid; grid-template: auto minmax(0, 1fr) auto / minmax(0, 1fr); gap: 0.2rem;
  pointer-events: none;
}

/* The footer, with the hint and the toolbar */

.footer {
  grid-area: 3 / 1; margin-inline: -0.1rem;
  display: flex; flex-direction: column; align-items: center; gap: 0.35rem;
}

.toolbar { display: flex; flex-wrap: wrap; justify-content: center; gap: 0 1rem; padding: 0.3rem; pointer-events: auto; }
.toolbar .icon { color: var(--ink); }
.group { display: flex; gap: 2px; }
.toolbar button[aria-pressed="true"] { background: var(--marigold); color: var(--ink); }

.hint {
  display: flex; flex-wrap: wrap; align-items: center; justify-content: center; gap: 0.3rem 0.7rem;
  padding: 0.2rem 0.8rem; font-size: 0.8rem; text-align: center;
  color: var(--paper); background: rgb(30 22 8 / 0.7); box-shadow: none;
}

.hint p { margin: 0; }
.seeds { display: flex; gap: 0.5rem; padding: 0.2rem 0; pointer-events: auto; }
.seed { width: 1.5rem; height: 1.5rem; min-height: 0; border-radius: 50%; }
.seed[aria-pressed="true"] { box-shadow: 0 0 0 2px var(--ink), 0 0 0 4px var(--paper); }

/* A notice sits 0.5rem above the hint, whose top is 5.1rem up with a mouse and one row of buttons. */
.toasts { --toasts-inset: auto 0.5rem 5.6rem; margin-inline: auto; }

/* So as not to hide the meadow, only the newest shows, and like the hint it lets taps through. */
.toast:has(~ .toast) { display: none; }
.toasts, .toast { pointer-events: none; }
.toast { padding-block: 0.25rem; font-size: 0.8rem; color: var(--ink); background: var(--paper); }
.toast button { pointer-events: auto; }

/* The title and the chart */

.masthead {
  grid-area: 1 / 1; align-self: start;
  display: flex; justify-content: space-between; align-items: start; gap: 0.5rem;
}

.title { --news-rows: 2; --news-size: 0.85rem; padding: 0.4rem 0.9rem 0.5rem; }
.title h1 { margin: 0; font: 700 1.3rem/1.3 var(--font-heading); }
.title strong { margin-right: 0.25rem; padding: 0.05rem 0.5rem; border-radius: 1rem; background: var(--marigold); white-space: nowrap; }

/* The news always has the rows that it's likely to need, so that the world doesn't shift with it. */
.title p { margin: 0; min-height: calc(var(--news-rows) * 1lh); font-size: var(--news-size); }
.troubles { display: block; color: #b3124f; font-weight: 600; }

.timeline { flex: none; display: flex; gap: 0.7rem; margin: 0; padding: 0.45rem 0.7rem; }
.timeline svg { width: 17rem; height: 3rem; border-radius: 4px; background: rgb(120 80 0 / 0.08); }
.timeline figcaption { display: grid; width: 7rem; font-size: 0.75rem; line-height: 1rem; }
.timeline polygon { fill: var(--series); fill-opacity: 0.75; }
.nectar { --series: #5fae4a; }
.robbers { --series: #ff2e7e; }
.refused { --series: #6b4a12; }
.key::before { content: ""; display: inline-block; width: 0.6em; height: 0.6em; margin-right: 0.4em; border-radius: 50%; background: var(--series); }

/* The nameplates */

.nameplate {
  position: fixed; translate: -50% -50%;
  display: grid; justify-items: center; line-height: 1.05; white-space: nowrap; color: var(--ink);
  width: auto; min-height: 0; padding: 0.05em 0.5em; gap: 0; border-radius: 0.6em;
}

/* One that's too large for its gable needs a backing. */
.nameplate.outgrown { padding-inline: 0.3em; background: rgb(255 248 230 / 0.93); }
.nameplate:hover, .nameplate[aria-pressed="true"] { background: var(--marigold); }

.nameplate b { font-family: var(--font-heading); }
.nameplate span { font-size: 0.82em; font-variant-numeric: tabular-nums; }

/* The frame of either card */

.closeup {
  grid-area: 2 / 1; place-self: end; box-sizing: border-box; width: 21rem;
  display: grid; gap: 0.4rem; padding: 0.3rem 0.8rem 0.7rem; font-size: 0.85rem;
  max-height: 100%; overflow-y: auto; pointer-events: auto; background: var(--paper);
}

.closeup header { display: flex; justify-content: space-between; align-items: center; margin-right: -0.5rem; }
.closeup h2 { margin: 0; font: 700 1.05rem var(--font-heading); }
.closeup h3 { margin: 0; font: 700 0.85rem var(--font-heading); }
.closeup p { margin: 0; }
.closeup label { gap: 0; font-size: 0.8rem; }

/* A hive's card */

.hive-card { scroll-padding-top: 3rem; }
.hive-card header { position: sticky; top: -0.3rem; z-index: 1; background: var(--paper); }

.remedies { display: flex; align-items: center; gap: 0.5rem; font-size: 0.8rem; }
.remedies .segmented { flex: 1; display: flex; }
.remedies .segmented button { flex: 1; padding-inline: 0; }
.remedies button[aria-pressed="true"] { background: var(--marigold); color: var(--ink); }

.arrivals { width: 100%; font-size: 9.5px; fill: var(--ink); }
.arrivals .refusing { fill: #3d2a26; }
.arrivals .admitting { fill: #2c5a3a; stroke: #9be3a5; stroke-width: 0.8; }
.arrivals .empty-handed { fill: black; opacity: 0.2; }
.arrivals .zone { fill: var(--paper); opacity: 0.8; }
.arrivals .is-refused { fill: none; }

.legend { display: flex; flex-wrap: wrap; gap: 0 0.9rem; font-size: 0.75rem; }
.swatch { display: inline-block; width: 0.75em; height: 0.75em; margin-right: 0.35em; border-radius: 50%; outline: 1px solid var(--ink); }

.strength, .mistakes { display: flex; justify-content: space-between; gap: 0.5rem; margin: 0; }
.closeup dt { font-size: 0.75rem; }
.closeup dd { margin: 0; font-size: 1.05rem; font-weight: 700; font-variant-numeric: tabular-nums; }

/* A bee's card */

.scent { display: flex; height: 1.2rem; overflow: hidden; border: 1.5px solid var(--ink); border-radius: 6px; }
.scent span { box-shadow: inset -1px 0 var(--ink); outline-offset: -3px; }
.prospect { min-height: 2lh; }

/* The dialogs */

dialog { color: var(--ink); background: var(--paper); }
dialog h2, dialog h3 { font-family: var(--font-heading); }
dialog::backdrop { background: rgb(30 20 0 / 0.3); backdrop-filter: none; }
.books { width: 62rem; }
.books :is(div, table, thead, tr, th, td) { background: transparent; }
.guide { width: 38rem; }
.guide h2 { outline: none; }
.guide ul { margin: 0; padding-left: 1.1rem; }
.guide .marks { padding: 0; list-style: none; }
.signs li { display: flex; align-items: center; gap: 0.5rem; margin-block: 2px; }
.signs svg { flex: none; width: 1.5rem; height: 1.5rem; border-radius: 5px; background: #5c4630; }
.guide p { color: inherit; }
.guide .shortcuts { display: grid; grid-template-columns: repeat(3, 1fr); gap: 0 1.5rem; font-size: 0.8rem; }

/* All that depends on the window is below. Where two rules disagree, the later one wins. */

/* The news wraps onto a third row. A short window has no chart beside it, so there it wraps later. */
@media (max-width: 600px), (max-width: 1040px) and (min-height: 501px) {
  .title { --news-rows: 3; }
  .troubles { display: inline; }
}

/* In a narrow window, the chart goes under the title. */
@media (max-width: 820px) {
  .masthead { flex-direction: column; align-items: stretch; gap: 0.3rem; }
  .title { --news-size: 0.8rem; }
  .title h1 { font-size: 1.05rem; }
  .timeline svg { flex: 1; min-width: 0; }
}

/* On an upright phone the tools are closer together, and a card takes the hint's place. */
@media (max-width: 480px) {
  .tool { padding-inline: 0.45rem; gap: 0.2rem; }
  .closeup { width: 100%; }
  .closeup ~ .footer:not(:has(.seeds)) .hint, .closeup ~ .footer .hint p { position: absolute; opacity: 0; }
}

/* A short window drops what it can spare, and draws a bee's card tighter so that her verdict shows. */
@media (max-height: 500px) {
  .timeline, .title h1, .hint p { display: none; }
  .hint { padding: 0 0.5rem; }
  .footer:not(:has(.seeds)) { gap: 0; }
  .bee-card { gap: 0.1rem; padding-block: 0 0.3rem; line-height: 1.3; }
  .scent { height: 0.8rem; }
}

/* A phone on its side has the height for just one row of buttons. */
@media (max-height: 500px) and (max-width: 800px) {
  .toolbar { column-gap: 0.5rem; }
  .tool { flex-direction: column; gap: 0; min-width: 2.75rem; padding: 0 0.4rem; font-size: 0.75rem; line-height: 1.2; }
}

/* In a tall window, a card leaves room above it for what it's about. A bee's 5.5rem holds her ring,
   if that's up to 2.5rem across, and the 1.5rem that sight.stet keeps on each side. */
@media (orientation: portrait) {
  .bee-card { max-height: calc(100% - 5.5rem); }
  .panels:has(.hive-card) { grid-template-rows: calc(50% - 0.2rem) minmax(0, 1fr) auto; }
}

/* In a wide one, it leaves room beside it. */
@media (orientation: landscape) {
  .closeup { width: min(21rem, 60%); }
}

/* A card comes down beside the toolbar if there's room. The toolbar is centered, and is about 38em wide
   for a mouse and 46em for a finger. Each side needs 23em more, for a 21em card and its margins. */
@media (orientation: landscape) and (min-width: 84em) and (pointer: fine), (orientation: landscape) and (min-width: 92em) {
  .closeup { grid-row: 2 / 4; }
}
