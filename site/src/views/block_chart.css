.plots { display: grid; grid-template-columns: repeat(auto-fit, minmax(17rem, 1fr)); gap: 0 1.5rem }

/* The two plots stay level with each other, even if only one caption wraps. */
figure { display: grid; grid-template: subgrid / minmax(0, 1fr); grid-row: span 4; gap: 0; margin: 0 }
figcaption { margin: 0; font-size: 0.95rem; overflow-wrap: anywhere }
b { color: var(--tone) }
.unknown-note { color: var(--warning); font-size: 0.8rem }

.plot, .labels { margin-inline: 2.2rem 0.25rem; font-size: 0.7rem; line-height: 1 }
.plot { position: relative; height: 16rem; margin-top: 2.3rem }
.plot * { position: absolute }
.ruler { inset-inline: 0 }
.gridline { inset-inline: 0; border-top: 1px solid var(--border) }
.gridline span { right: calc(100% + 0.4rem); translate: 0 -50%; color: var(--muted-foreground); white-space: nowrap }
.level { inset-inline: 0; margin-bottom: -1px; border-top: 2px dashed var(--foreground); pointer-events: none }

.band { inset-block: 0; container-type: inline-size }
/* This covers the times when the plot's measured width is out of date, as it is on paper. */
.band.has-share { min-width: 2px }
.band:hover { background: color-mix(in srgb, var(--tone) 8%, transparent) }
.block, .excess { inset-inline: 0; background: var(--tone); box-shadow: inset -1px 0 var(--card) }
.block { bottom: 0; background: color-mix(in srgb, var(--tone) 76%, var(--card)) }
.excess { opacity: 0 }
.stage-remainder .block { background: color-mix(in srgb, var(--tone) 18%, var(--card)) }
.stage-remainder .excess { opacity: 1 }
.unknown .block {
  background: repeating-linear-gradient(135deg, var(--muted-foreground) 0 1px, transparent 1px 6px);
}
.unknown .value { margin-bottom: -5rem; color: var(--foreground) }

.value { left: 50%; z-index: 1; margin-bottom: 0.2rem; translate: -50% 0; background: var(--card); color: var(--tone); font-weight: 600; white-space: nowrap }

.labels svg { display: block; width: 100%; height: 1.25rem; overflow: visible }
.labels path { stroke: var(--muted-foreground); vector-effect: non-scaling-stroke }
.slots { display: flex; min-height: 2.6rem; padding-block: 0.25rem }
.slot { display: flex; align-items: start; justify-content: center; container-type: inline-size }
.ages { max-height: 8rem; overflow: hidden; font-size: min(1em, 85cqw); line-height: 1.15; text-align: center; overflow-wrap: anywhere }

/* A label turns on its side where it's narrow. A rate goes when its block has no room at all. */
@container (width < 2.05rem) {
  .value, .ages { writing-mode: vertical-rl; rotate: 180deg }
  .ages { white-space: nowrap; text-overflow: ellipsis }
}
@container (width < 0.7rem) { .band:has(+ .band) .value { visibility: hidden } }
@container (width < 0.3rem) { .value { visibility: hidden } }

/* Neither a neighbor's rate nor the line between blocks may cover a narrow one. */
@container (width < 0.7rem) { .block, .excess { z-index: 2 } }
@container (width < 3px) { .block, .excess { box-shadow: none } }

@media (prefers-reduced-motion: no-preference) {
  .band, .block, .excess, .value, .level, .slot, .labels path {
    transition: 0.6s ease-in-out;
    transition-property: left, width, height, bottom, opacity, background-color, d;
  }
}
