.rate { display: flex; flex-wrap: wrap; gap: 0 0.6rem; align-items: center; font-size: 0.85rem }
.rate span { color: var(--muted-foreground); font-weight: 400 }
.rate input { width: 7rem; min-height: 0 }
.rate output { font-variant-numeric: tabular-nums; font-weight: 600 }

.nothing { margin: auto; padding: 1.5rem 0; color: var(--muted-foreground) }
.left-out { display: flex; flex-wrap: wrap; gap: 0.3rem; align-items: center }

figure { margin: 0 }
figcaption { display: flex; flex-wrap: wrap; gap: 0 1rem; padding-top: 0.35rem }
svg { display: block; width: 100%; height: 4.5rem; overflow: visible }
svg * { vector-effect: non-scaling-stroke }
.waiting { fill: var(--deposit); fill-opacity: 0.3 }
.advance { stroke: var(--fee); stroke-width: 2 }
.early-key { height: 2px; background: var(--fee); vertical-align: middle }
.waiting-key { background: var(--deposit); opacity: 0.35 }
