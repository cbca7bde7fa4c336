@import "stet/look";

@palette { color: #0b7a5b; gray: warm }

/* Orange is always a sale, and green is always money in the bank. */
:root {
  --sale: light-dark(#bd5400, #ffac4d);
  --deposit: light-dark(#087554, #4fe3ae);
  --font-heading: "Iowan Old Style", "Palatino Linotype", Charter, Georgia, "Liberation Serif", serif;
  --radius: 10px;
}

html, body { background: light-dark(#f7f3ea, #131412) }

.dashboard {
  display: grid;
  grid-template-columns: minmax(0, 1fr);
  gap: 1rem;
  max-width: 96rem;
  margin: 0 auto;
  padding: 1.1rem clamp(0.6rem, 2vw, 2rem) 3rem;
}

.masthead { display: flex; flex-wrap: wrap; gap: 0.75rem 2rem; align-items: center; justify-content: space-between }
.masthead h1 { font-size: 2.3rem; line-height: 1.1; letter-spacing: -0.02em }
.masthead p { margin: 0.15rem 0 0; color: var(--muted-foreground) }
.sold { color: var(--sale) }
.banked { color: var(--deposit) }
.swatch { display: inline-block; width: 0.7rem; height: 0.7rem; margin-right: 0.4rem; border-radius: 3px }
