.threads { display: block; width: 100%; margin: 2px 0; fill: none; stroke: url(#sale-to-cash) }
.from { stop-color: var(--sale) }
.to { stop-color: var(--deposit) }
