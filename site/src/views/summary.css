.summary.reversed { border-color: var(--reversal); box-shadow: inset 0 4px var(--reversal) }
.reversed h2 { color: var(--reversal) }

.finding h2 { display: flex; align-items: center; gap: 0.5rem; font-size: clamp(1.5rem, 4vw, 2rem) }
.finding p { margin-top: 0.4rem; font-size: 1.125rem; line-height: 1.5; overflow-wrap: anywhere }
.warning-line, .caution { display: grid; grid-template-columns: auto 1fr; align-items: center; gap: 0.5rem; margin: 0 }
.warning-line { font-weight: 600 }
.caution { padding: 0.8rem 1rem; border-radius: var(--radius); background: var(--warning-soft); overflow-wrap: anywhere }

.regions { display: flex; flex-wrap: wrap; gap: 0.75rem }
.parts { --tone: var(--foreground); --tone-wash: var(--muted) }
.parts dd { color: var(--tone) }
.region, .parts { flex: 1 1 13rem; padding: 0.7rem 1rem; border-radius: var(--radius); background: var(--tone-wash) }
h3 { color: var(--tone); overflow-wrap: anywhere }
dl { display: flex; flex-wrap: wrap; gap: 0.2rem 0.6rem; margin: 0.2rem 0 0 }
dl div { flex: 1 0 auto }
dt { color: var(--muted-foreground); font-size: 0.8rem; font-weight: 400 }
dd { margin: 0; font-size: 1.4rem; font-weight: 600; line-height: 1.2 }
