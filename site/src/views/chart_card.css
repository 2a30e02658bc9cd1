.chart { display: grid; gap: 0.6rem; align-content: start; scroll-margin-top: var(--stuck-height) }
svg { width: 100%; justify-self: center }
text { font-size: 11px; text-anchor: middle; fill: var(--muted-foreground) }

.chart-row { --square-ink: var(--muted-foreground) }
.chart-row.current { --square: light-dark(#fdefb8, #5a4a1c); --square-ink: var(--foreground) }
.current text { font-weight: 700; fill: var(--foreground) }

.repeat { fill: none; stroke: var(--primary-text); stroke-width: 2.2 }
.times { fill: var(--primary-text); font-weight: 600 }

.instructions { margin: 0 }

.key {
  display: flex;
  flex-wrap: wrap;
  gap: 0.3rem 1rem;
  margin: 0;
  padding: 0;
  font-size: 0.85rem;
  color: var(--muted-foreground);
}

.key li { display: flex; align-items: center; gap: 0.4em; margin: 0 }
