.names { display: grid; grid-template-columns: 1fr 1fr; gap: 0.75rem }
.names label { color: var(--tone) }
.names :is(input, select) { width: 100%; min-width: 0; color: var(--foreground); background-color: var(--tone-wash) }
.totals { display: grid; grid-template-columns: minmax(0, 1fr); gap: 0.35rem }
