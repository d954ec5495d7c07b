.names { display: grid; grid-template-columns: 1fr 1fr; gap: 0.75rem }
.names label { color: var(--tone) }
.names input { width: 100%; min-width: 0; color: var(--foreground); background: var(--tone-wash) }
.row { --gap: 0.25rem }
select { width: 100%; min-width: 0 }
