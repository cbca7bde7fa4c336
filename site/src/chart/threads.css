.threads { display: block; width: 100%; margin: 2px 0; fill: none; stroke: url(#sale-to-cash) }
.earlier { stroke-opacity: 0.8 } /* It's alone, so it doesn't fade with the crowd. */
.from { stop-color: var(--sale) }
.to { stop-color: var(--deposit) }

@media (prefers-reduced-motion: no-preference) {
  .threads { animation: pour 1.1s ease-out }
}

@keyframes pour {
  from { clip-path: inset(0 0 100%) }
  to { clip-path: inset(0) }
}
