.lane { position: relative; display: flex; flex-direction: column; gap: 3px; --unlit: #56706a }
.lane.sales { --lit: var(--sale) }
.lane.deposits { --lit: var(--deposit); flex-direction: column-reverse }

svg { display: block; width: 100%; overflow: visible }

.months { position: relative; height: 2.1rem; font-size: 0.72rem; color: #a5bab3 }
.months > * { position: absolute }

.bars rect { fill: var(--unlit); fill-opacity: 0.6 }
.bars text { fill: #8fa69f; font-size: 10px }
.mark { stroke: #fff; stroke-opacity: 0.14; stroke-dasharray: 2 4 }

.day { fill: var(--unlit) }
.day.closed { fill: transparent; stroke: #fff; stroke-opacity: 0.06 }
.day.holiday { stroke: #f4a3c0; stroke-opacity: 0.85 }
