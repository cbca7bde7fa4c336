/* The mask cuts the slip's top and bottom edges into teeth. */
.slip {
  width: min(31rem, 100vw - 1rem);
  padding: 1.9rem clamp(0.8rem, 4vw, 1.6rem);
  border: 0;
  border-radius: 0;
  background: light-dark(#fffdf6, #24241f);
  font: 0.8rem/1.5 ui-monospace, Menlo, Consolas, "DejaVu Sans Mono", monospace;
  mask:
    conic-gradient(from 135deg at top, #000 90deg, transparent 0) top / 14px 51% repeat-x,
    conic-gradient(from -45deg at bottom, #000 90deg, transparent 0) bottom / 14px 51% repeat-x;
}

.slip[open] { display: flex; flex-direction: column; gap: 0.9rem }
.slip > * { flex: none; margin: 0 }

header { display: grid; gap: 0.1rem; justify-content: center; justify-items: center }
header p { margin: 0 }
.slip h2 { margin: 0; outline: none; font: inherit; font-size: 1.15rem; font-weight: 700; letter-spacing: 0.12em; text-transform: uppercase }
.link { font: inherit }

dl, ol, .verdict { padding: 0.9rem 0 0; border-top: 1px dashed var(--input) }
ol { display: grid; grid-template-columns: auto auto 1fr auto; gap: 0.2rem 0.7rem; list-style: none }
li { display: grid; grid-column: 1 / -1; grid-template-columns: subgrid; row-gap: 0; align-items: baseline; margin: 0; padding: 0 }
li .link { justify-self: start; white-space: normal; text-align: start }
li small { grid-column: 2 / -1; color: var(--sale) }
li small.advanced { color: var(--advance) }
.count, .net { text-align: end }
.count, .status-word, .is-canceled .net { color: var(--muted-foreground) }
.is-paid .status-word { color: var(--deposit) }
.is-returned .status-word { color: var(--fee) }
.is-canceled .net { text-decoration: line-through }
