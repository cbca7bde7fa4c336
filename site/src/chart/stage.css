/* The layout goes by the panel's width in rem, so larger text is laid out as a narrower window is. */
.stage {
  --stage-muted: #a5bab3;
  container-type: inline-size;
  padding: 1.1rem clamp(0.8rem, 2vw, 1.25rem);
  border-radius: 18px;
  background: radial-gradient(110% 120% at 40% 45%, #12302a, #0a1a18);
  color: #eef5f0;
}

.layout { display: flex; flex-direction: column }
.frame { position: relative; padding-left: 1.2rem }
.chart { --names-width: 28px; padding-left: var(--names-width); user-select: none }

/*
 * The layout is wide once the caption's four figures fit beside the sales. That's from a window of
 * 1,150 pixels with a 16-pixel font, which leaves 66.5rem inside the panel, so the line is drawn
 * just below that. A query can't read a variable, so all that depends on it is in these two blocks.
 */
@container (width >= 66.4rem) {
  /* The caption shares the sales lane's row, so the threads begin below both, whichever is taller. */
  .layout { display: grid; grid-template-columns: minmax(0, 1fr) }
  .frame, #scroller, .chart { display: grid; grid-area: 1 / 1 / span 3; grid-template: subgrid / minmax(0, 1fr) }

  /* At a month's end, the sales and their labels reach 60.4% of the way across. This leaves 1% more. */
  .layout :global(.caption) { z-index: 1; grid-area: 1 / 1; margin: 0.2rem 0 0 61.4%; pointer-events: none }

  /* The figures shrink to fit what's left, and room is kept for a label's second line. */
  .layout :global(.caption dd) { font-size: min(1.24cqw, 1.2rem) }
  .layout :global(.caption dl) { grid-template-rows: minmax(2.2rem, auto) auto }
  .layout :global(.caption dl > div) { padding-top: 0.3rem }
  .layout :global(.caption dt) { font-size: 0.74rem; line-height: 1.2 }
}

/* Otherwise the chart scrolls, and its squares pass under the weekdays' names. */
@container (width < 66.4rem) {
  .frame { margin-top: 0.9rem }
  #scroller { overflow-x: auto; scrollbar-color: #56706a transparent }

  .chart {
    --scrolled-width: 70rem;
    --names-background: #0e221f;
    width: var(--scrolled-width);
    padding-block: 2px;
    padding-right: 6px;
  }
}

.lane-name {
  position: absolute;
  top: 30%;
  left: 0;
  margin: 0;
  font: 600 0.72rem var(--font-sans);
  letter-spacing: 0.12em;
  text-transform: uppercase;
  writing-mode: vertical-rl;
  rotate: 180deg;
}

.lane-name.lower { top: 68% }

.between { position: relative }
.today { position: absolute; inset-block: 0; border-left: 1px dashed #ffffff80 }

/* Threads can run anywhere between the calendars, so the label stands above them, where sales end. */
.today span {
  position: absolute;
  bottom: calc(100% + 2px);
  left: 0.5rem;
  width: 3.4rem; /* It takes two lines, since the caption may be close by. */
  padding: 0.15rem 0.4rem;
  border-radius: 0.6rem 0.6rem 0.6rem 0;
  background: #eef5f0;
  color: #0a1a18;
  font-size: 0.7rem;
  font-weight: 600;
  line-height: 1.2;
}

.legend, .legend ul { display: flex; flex-wrap: wrap; gap: 0.3rem 1.1rem; justify-content: space-between }
.legend ul { justify-content: start }
.legend { margin-top: 0.5rem; color: var(--stage-muted); font-size: 0.8rem }
.legend p, .legend ul, .legend li { margin: 0; padding: 0; list-style: none }
.swatch.sale { background: var(--sale) }
.swatch.deposit { background: var(--deposit) }
.swatch.hole { border: 1px solid var(--advance); border-radius: 0 }
.swatch.weekend { border: 1px solid #ffffff30 }
.swatch.bank-holiday { border: 1px solid #f4a3c0 }
.swatch.dot { border-radius: 50%; background: #fff; scale: 0.55 }
