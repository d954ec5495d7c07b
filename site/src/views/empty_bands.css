.empty-bands { --gap: 0.6rem; padding: 0.8rem 1rem; border-radius: var(--radius); background: var(--warning-soft) }
button { max-width: 100%; height: auto; border: 1px solid var(--warning-mark); background: var(--card); white-space: normal }
