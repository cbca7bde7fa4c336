.meter { display: flex; height: 1.1rem; overflow: hidden; border-radius: 6px; background: var(--muted) }
.paid { background: var(--deposit) }
.upcoming { background: var(--upcoming) }
.canceled { background: var(--canceled) }
.advance-cost { background: var(--advance) }
.fees { background: var(--fee) }

ul { display: grid; gap: 0.55rem; margin: 0; padding: 0; list-style: none }
li { display: grid; grid-template-columns: auto 1fr; gap: 0.25rem 0.5rem; margin: 0; padding: 0 }
li small { color: var(--muted-foreground); white-space: nowrap }
li i { grid-column: 1 / -1; height: 4px; border-radius: 2px; background: var(--fee) }
.charged { font-variant-numeric: tabular-nums; text-align: end }
.unused { color: var(--muted-foreground) }
