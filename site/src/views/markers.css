.section { color: #a9b0d4 }
.section.off { color: var(--alarm); font-weight: 700 }
.section path { fill: none; stroke: currentColor; stroke-width: 1.5 }
.count { fill: currentColor; font-size: 20px; text-anchor: middle }

.unknit-count { text-anchor: end }
.to-unknit { fill: none; stroke: #f0523c; stroke-width: 9.5; stroke-linecap: round }

.marker path { fill: none; stroke: #5fd6cf; stroke-width: 4.5; stroke-linecap: round }
.marker circle { fill: #5fd6cf; stroke: #17615d; stroke-width: 1.5 }
