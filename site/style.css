@import "stet/look";

@palette { color: #0b6e75; gray: warm; buttons: ink }

:root {
  --font-heading: "Iowan Old Style", Charter, Georgia, "Liberation Serif", serif;
  --paper: light-dark(#f6f3ed, #141312);
  --reversal: light-dark(#a81e52, #ff8fb4);
}

/* Each region, and each part of the gap, has one color wherever it's drawn. */
.side-first { --tone: light-dark(#0b6e75, #56c4c9) }
.side-second { --tone: light-dark(#a84a10, #f3a261) }
.part-age { --tone: light-dark(#6546b8, #b7a2f5) }
.part-rate { --tone: light-dark(#2d3440, #d5dae3) }
.side-first, .side-second { --tone-wash: color-mix(in srgb, var(--tone) 9%, var(--card)) }
.reversal { color: var(--reversal) }

html, body { background: var(--paper); font-variant-numeric: tabular-nums }
h1 { font-size: clamp(1.9rem, 4vw, 2.6rem); line-height: 1.1 }
h2 { font: 700 1.5rem/1.2 var(--font-heading) }
h3 { font: 600 1rem var(--font-sans) }

.page { max-width: 92rem; margin-inline: auto; padding: 1.5rem clamp(0.5rem, 2vw, 2rem) 3rem }

.masthead { display: flex; flex-wrap: wrap; align-items: end; justify-content: space-between; gap: 1rem; margin-bottom: 1.25rem }
.masthead p { margin-top: 0.3rem; font-size: 1rem }
.examples { display: flex; flex-wrap: wrap; align-items: center; gap: 0.4rem }
.examples span { margin-inline-end: 0.3rem }
.examples button { border-radius: 2rem }
.examples [aria-pressed="true"] { background: var(--foreground); color: var(--background) }
.jump { flex-basis: 100% }

.workspace, .results, .panel { display: grid; grid-template-columns: minmax(0, 1fr); gap: 1rem; align-items: start }
.panel { padding: clamp(0.75rem, 2vw, 1.4rem); border: 1px solid var(--border); border-radius: 0.75rem; background: var(--card) }
.panel tr { --row-background: var(--card) }
.results th { background: var(--card); white-space: normal }
.results th * { white-space: normal }
.panel-head { display: flex; flex-wrap: wrap; align-items: start; justify-content: space-between; gap: 0.5rem 1rem }
.panel-head p, .caption { color: var(--muted-foreground); font-size: 0.875rem }
.chart { display: grid; grid-template-columns: minmax(0, 1fr); gap: 0.5rem; margin: 0; padding: 0; print-color-adjust: exact }

@media screen and (min-width: 68rem) {
  .jump { display: none }
  .workspace { grid-template-columns: clamp(30rem, 39%, 36rem) minmax(0, 1fr) }
}

/* The figures stay in view beside whichever chart is being read, so long as every row fits.
   Otherwise they scroll with the page, since a table that's cut off seems to end there. */
@media screen and (min-width: 68rem) and (min-height: 36rem) {
  .editor:not(:has(tr:nth-child(9))) { position: sticky; top: 1rem; max-height: calc(100dvh - 2rem); overflow-y: auto; grid-auto-rows: max-content }
}

@media print {
  html, body { background: none }
  .examples, .jump, .page button:not([role="tab"]), .editor small { display: none }
  .panel { break-inside: avoid }
}
