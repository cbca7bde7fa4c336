.toolbar { display: flex; flex-wrap: wrap; gap: 0.5rem 1rem; justify-content: space-between; margin-bottom: -0.3rem }
.presets, form { display: flex; flex-flow: row wrap; gap: 0.35rem; align-items: center }

.presets button { gap: 0.3rem; border: 1px solid var(--border); border-radius: 2rem; background: var(--card) }
.presets button:hover { border-color: var(--input) }
.presets button[aria-pressed="true"] { border-color: var(--foreground); box-shadow: 0 0 0 1px var(--foreground) }
.swatch { margin: 0; scale: 0.8 }
.of-sales { background: var(--sale) }
.of-deposits { background: var(--deposit) }

form > * { width: auto; min-height: 2rem; margin: 0; padding-block: 0; font-size: 0.85rem }

@media (max-width: 40rem) {
  .presets { flex-wrap: nowrap; overflow-x: auto; padding: 2px }
  .presets button { flex: none }
  form { display: grid; flex: 1; grid-template-columns: 1fr 1fr }
  form > * { min-width: 0; font-size: 1rem }
  form > select, form > button { order: 1 }
}
