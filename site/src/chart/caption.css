p, h2, dl, dd { margin: 0 }

dt { align-self: end; color: var(--stage-muted); font-size: 0.76rem; white-space: nowrap }
.eyebrow { color: var(--stage-muted); font-size: 0.72rem; letter-spacing: 0.07em; text-transform: uppercase }
h2 { margin: 0.15rem 0 0.35rem; font-family: var(--font-heading); font-size: clamp(1.5rem, 2.3vw, 2.2rem); line-height: 1.15 }

/* Room is kept for the longest story, so that nothing jumps during a drag. */
.story { min-height: 4lh; font-size: clamp(0.95rem, 1.15vw, 1.1rem); line-height: 1.4 }

dl { display: grid; grid-template-columns: 0.75fr 1fr 1.05fr 2.1fr; gap: 0.6rem 1.25rem; margin-top: 0.3rem }
dl > :last-child dt { white-space: normal } /* It may have an amount in it. */

/* The labels share one row and the figures another, so the figures stay level if a label wraps. */
dl > div { display: grid; grid-row: span 2; grid-template-rows: subgrid; gap: 0; padding-top: 0.5rem; border-top: 1px solid #ffffff26 }
dd { font-size: clamp(0.9rem, 1.2vw, 1.2rem); font-weight: 600; white-space: nowrap; font-variant-numeric: tabular-nums }

/* On a wide page, stage.css sets the caption beside the sales, and tightens its figures to fit. */

@container (width < 31rem) {
  /* The figures go below the chart, so that it reaches the first screen. */
  .caption { display: contents }
  .story { min-height: 6lh }
  dl { order: 1; grid-template-columns: 1fr 1fr; margin-top: 1rem }
  dd { font-size: 1.05rem }
}

/* On a phone with large text, there's only room for one figure to a row. */
@container (width < 17rem) {
  .story { min-height: 8lh }
  dl { grid-template-columns: 1fr }
}
