.take { align-self: start }
.confirmation { width: min(27rem, 100vw - 1rem) }
.confirmation[open] { display: flex; flex-direction: column; gap: 0.9rem }
.confirmation > * { flex: none; margin: 0 }
h2 { outline: none }
footer { display: flex; flex-wrap: wrap; gap: 0.5rem; justify-content: end }
