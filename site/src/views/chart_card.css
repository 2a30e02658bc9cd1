.chart { display: grid; gap: 0.6rem; align-content: start; scroll-margin-top: var(--stuck-height) }

/* The labels hang out of the picture, into this padding. */
.grid {
  box-sizing: content-box;
  width: calc(100% - 1.6em);
  padding: 0.2em 1.6em 1.6em 0;
  justify-self: center;
  font-size: 0.75rem;
}

.grid > svg { display: block; width: 100% }
svg { overflow: visible }
text { text-anchor: middle; dominant-baseline: central; fill: var(--muted-foreground) }

.chart-row { --square-ink: var(--muted-foreground) }
.chart-row.current { --square: light-dark(#fdefb8, #5a4a1c); --square-ink: var(--foreground) }
.current text { font-weight: 700; fill: var(--foreground) }

.repeat { fill: none; stroke: var(--primary-text); stroke-width: 2.2 }
.times { fill: var(--primary-text); font-weight: 600 }

.instructions { margin: 0 }

.key {
  display: flex;
  flex-wrap: wrap;
  gap: 0.3rem 1rem;
  margin: 0;
  padding: 0;
  font-size: 0.85rem;
  color: var(--muted-foreground);
}

.key li { display: flex; align-items: center; gap: 0.4em; margin: 0 }
