dl { display: grid; grid-template-columns: repeat(auto-fit, minmax(min(19rem, 100%), 1fr)); gap: 1rem 2rem; margin: 0.5rem 0 0 }
dt { color: var(--foreground); font-weight: 600 }
dd { margin: 0; color: var(--muted-foreground) }
