.entries { margin: 0 -2px; padding: 0; border: 0; border-radius: 0 }
.entries :global(tr) { --row-background: var(--card) }
.entries :global(td), .entries th { height: auto; padding: 3px 2px; border: 0; background: none; box-shadow: none }
.entries th { position: relative; font-size: 0.72rem; vertical-align: bottom }

/* A region's name runs on over its second column. */
b { display: block; width: 190%; overflow: hidden; contain: inline-size; color: var(--tone); font-size: 0.85rem; text-overflow: ellipsis }

/* A field grows with its number, and the table scrolls, so that no digit is ever hidden. */
input { width: 4.5rem; min-width: 100%; max-width: none; padding-inline: 0.4rem }
@supports (field-sizing: content) { input { width: auto; field-sizing: content } }
@media (max-width: 30rem) { input { padding-inline: 0.2rem } }
.count { text-align: end }
input[readonly]:not(.missing) { border-color: transparent; background: var(--muted); box-shadow: none }
.missing { border-color: var(--warning-mark); background: var(--warning-soft) }
