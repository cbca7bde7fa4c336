.lane { position: relative; display: flex; flex-direction: column; gap: 3px; --unlit: #56706a }
.lane.sales { --lit: var(--sale); align-self: end }
.lane.deposits { --lit: var(--deposit); flex-direction: column-reverse }

svg { display: block; width: 100%; overflow: visible; cursor: crosshair }
.days { touch-action: pan-y; outline: none }
.days:focus-visible { outline: 2px solid var(--lit); outline-offset: 2px }

.rows { position: relative }

/* The rail begins in the chart's margin. It's as long as a chart that scrolls, even in the shorter lane. */
.rail { position: absolute; inset-block: -1px; left: calc(-1 * var(--names-width)); width: var(--scrolled-width); pointer-events: none }

.weekdays {
  position: sticky;
  left: 0;
  display: grid;
  grid-template-rows: repeat(7, minmax(0, 1fr));
  align-items: center;
  width: calc(var(--names-width) - 3px);
  height: 100%;
  padding: 1px 0;
  background: var(--names-background, none);
  color: var(--stage-muted);
  font-size: clamp(9px, 0.72vw, 11px);
  line-height: 1;
  pointer-events: auto;
}

.months { position: relative; height: 2.3rem }

.months button {
  position: absolute;
  display: flex;
  flex-direction: column;
  align-items: start;
  justify-content: start;
  gap: 0;
  width: auto;
  min-height: 0;
  height: 100%;
  margin-left: -0.15rem;
  padding: 0.1rem 0.15rem;
  border-radius: 6px;
  color: var(--stage-muted);
  font-size: 0.75rem;
  line-height: 1.35;
}

.months button:hover { background: #ffffff1a; color: #fff }
.amount { color: var(--lit); font-weight: 600; font-variant-numeric: tabular-nums }

.whole { fill: var(--unlit); fill-opacity: 0.5 }
.part { fill: var(--lit) }
.hole { fill: none; stroke: var(--advance); stroke-width: 0.8 }
.bars text { fill: #8fa69f; font-size: 10px; pointer-events: none }
.sales .bars text { translate: 5px 3px }
.deposits .bars text { text-anchor: end; translate: 0 -4px }
.mark { stroke: #fff; stroke-opacity: 0.16; stroke-dasharray: 2 4 }

/* The stroke fills the gaps between squares, so that the pointer is always on one. */
.day { fill: #3d5550; stroke: transparent; stroke-width: 2 }
.day.lit { fill: var(--lit) }
.day.closed { fill: transparent; stroke: #fff; stroke-opacity: 0.06; stroke-width: 1 }
.day.holiday { stroke: #f4a3c0; stroke-opacity: 0.7 }

/* A thinner stroke here would shrink the square out from under the pointer, and make it flicker. */
.day:hover { stroke: #fff; stroke-opacity: 1; stroke-width: 2 }

.outline { fill: none; stroke: #fff; stroke-width: 1.3; stroke-linejoin: round; pointer-events: none }
.now { fill: #fff; pointer-events: none }
