b { color: var(--tone) }
small { display: block }
details { margin: 0; padding: 0; border: 0 }
summary { padding: 0; font-weight: 600; white-space: nowrap }
details p { max-width: 18rem; margin: 0.25rem 0; font-size: 0.875rem }
