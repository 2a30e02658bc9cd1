/* Every shade of the yarn comes from --yarn, which each pattern sets. */
.knitting {
  --edge: color-mix(in oklab, var(--yarn) 38%, #0b0d1a);
  --shade: color-mix(in oklab, var(--yarn) 60%, #0b0d1a);
  --body: color-mix(in oklab, var(--yarn) 84%, #0b0d1a);
  stroke-linecap: round;
  stroke-linejoin: round;
}

/* The row that's being read is the best lit. */
.lit, .lit-needle .live, .left-over { --body: var(--yarn) }
.hidden-loop { --body: var(--shade) }
.leaning-loop { --body: color-mix(in oklab, var(--yarn) 80%, white) }
.leaning-loop .legs { stroke-width: 2.2 }

.legs { fill: var(--body); stroke: var(--edge); stroke-width: 1.3 }
.plies { fill: none; stroke: var(--edge); stroke-width: 1; opacity: 0.3 }

.strand-edge { fill: none; stroke: var(--edge); stroke-width: 12 }
.strand { fill: none; stroke: var(--body); stroke-width: 9.5 }
.strand.behind { stroke: var(--shade) }

.needle { fill: #a9743f; stroke: #4d3016; stroke-width: 1.5 }
.needle-shine { stroke: #dcae78; stroke-width: 4; opacity: 0.7 }
