.bridge { --labels: 11.5rem; --amounts: 4.5rem; position: relative; padding-bottom: 1.4rem }

.ticks { position: absolute; inset: 0 var(--amounts) 1.4rem var(--labels) }
.tick { position: absolute; inset-block: 0; border-left: 1px solid var(--border) }
.tick span { position: absolute; top: calc(100% + 0.2rem); translate: -50% 0; color: var(--muted-foreground); font-size: 0.7rem; white-space: nowrap }

ol { display: grid; gap: 0; margin: 0; padding: 0; list-style: none }
li { display: grid; grid-template-columns: var(--labels) 1fr var(--amounts); align-items: center; margin: 0 }
.step-label { padding-right: 0.5rem; font-size: 0.875rem; line-height: 1.15; overflow-wrap: anywhere }
.total .step-label { font-weight: 600 }
.amount { z-index: 1; justify-self: end; background: var(--card); color: var(--tone); font-size: 1.05rem; white-space: nowrap }

.track { position: relative; align-self: stretch; min-height: 2.6rem }
.bar { position: absolute; inset-block: 0.4rem; min-width: 2px; background: var(--tone) }
.joint { position: absolute; top: 0.4rem; height: 100%; border-left: 1px solid var(--foreground) }
ol:has(> :nth-child(15)) .part-rate .track { min-height: 1.7rem }
li:last-child .joint { height: calc(100% - 0.8rem) }

/* A step is an arrow, and a total fades out where the axis cuts it off. */
li:not(.total) .bar { clip-path: polygon(0 0, calc(100% - min(8px, 50%)) 0, 100% 50%, calc(100% - min(8px, 50%)) 100%, 0 100%) }
.falling .bar { scale: -1 1 }
.total .bar { background: color-mix(in srgb, var(--tone) 76%, var(--card)) }
.cut .total .bar { mask-image: linear-gradient(to right, transparent, black min(3rem, 80%)) }
.unsplit { --tone: var(--muted-foreground) }
.unsplit .bar { background: repeating-linear-gradient(135deg, var(--tone) 0 1px, var(--muted) 1px 6px) }

@media (max-width: 36rem) {
  .bridge { --labels: 6.4rem; --amounts: 3.4rem }
  .step-label { font-size: 0.78rem }
  .amount { font-size: 0.95rem }
}
