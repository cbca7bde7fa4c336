@import "stet/look";

@palette { color: #0b7a5b; gray: warm }

/* Orange is always a sale, and green is always money in the bank. Violet is for advances. */
:root {
  --sale: light-dark(#bd5400, #ffac4d);
  --deposit: light-dark(#087554, #4fe3ae);
  --upcoming: light-dark(#8fd9bd, #24795c);
  --canceled: light-dark(#aaa59a, #77736a);
  --fee: light-dark(#c23b66, #f487ab);
  --advance: light-dark(#6a4fc9, #b9a5ff);
  --font-heading: "Iowan Old Style", "Palatino Linotype", Charter, Georgia, "Liberation Serif", serif;
  --radius: 10px;
  --background: var(--card); /* The tables take this color, and they sit on cards. */
}

html, body { background: light-dark(#f7f3ea, #131412) }

.dashboard {
  display: grid;
  grid-template-columns: minmax(0, 1fr);
  gap: 1rem;
  max-width: 96rem;
  margin: 0 auto;
  padding: 1.1rem clamp(0.6rem, 2vw, 2rem) 3rem;
}

.masthead { display: flex; flex-wrap: wrap; gap: 0.75rem 2rem; align-items: center; justify-content: space-between }
.masthead h1 { font-size: 2.3rem; line-height: 1.1; letter-spacing: -0.02em }
.masthead hgroup { flex: 1 1 24rem }
.masthead p { margin: 0.15rem 0 0; color: var(--muted-foreground) }
.masthead select { width: auto }
.receipts { display: flex; gap: 0.25rem; align-items: center; white-space: nowrap; font-variant-numeric: tabular-nums }
.sold { color: var(--sale) }
.banked { color: var(--deposit) }
.swatch { display: inline-block; width: 0.7rem; height: 0.7rem; margin-right: 0.4rem; border-radius: 3px }

.panels, .advancing { display: grid; grid-template-columns: minmax(0, 1fr); gap: 1rem }

@media (min-width: 42rem) { .panels { grid-template-columns: 1fr 1fr } .panels > :last-child { grid-column: 1 / -1 } }
@media (min-width: 72rem) { .panels { grid-template-columns: 1fr 1.1fr 1.45fr } .panels > :last-child { grid-column: auto } }
@media (min-width: 72rem) { .advancing { grid-template-columns: minmax(0, 1fr) minmax(0, 2fr) } }

.panel {
  display: flex;
  flex-direction: column;
  gap: 0.85rem;
  min-width: 0;
  padding: 1.1rem 1.25rem;
  border: 1px solid var(--border);
  border-radius: 18px;
  background: var(--card);
}

.panel h2 { margin: 0; font: 700 1.3rem/1.2 var(--font-heading) }
.panel > header { display: flex; flex-wrap: wrap; gap: 0.25rem 1rem; align-items: baseline; justify-content: space-between }
.panel > header p, .aside { margin: 0; color: var(--muted-foreground); font-size: 0.85rem }

/* A sum that's set out line by line, as on a bank statement. */
.sums { display: grid; grid-template-columns: 1fr; gap: 0.4rem; margin: 0 }
.sums > div { display: flex; gap: 1rem; align-items: baseline; justify-content: space-between }
.sums dt { color: inherit; font: inherit }
.sums dd { margin: 0; font-variant-numeric: tabular-nums; white-space: nowrap }
.sums .total { padding-top: 0.45rem; border-top: 1px solid var(--border); font-size: 1.02rem; font-weight: 700 }

/* The tip lets the pointer through, so that the squares under it can still be pressed. */
.day-tip { pointer-events: none }
.day-tip [role="tooltip"] { max-width: 95vw; background: #eef5f0; color: #0a1a18 }
