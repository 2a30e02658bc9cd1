rect {
  fill: var(--square, var(--card));
  stroke: var(--square-edge, var(--input));
  stroke-width: 0.7;
}

path {
  fill: none;
  stroke: var(--square-ink, var(--foreground));
  stroke-width: 1.9;
  stroke-linecap: round;
  stroke-linejoin: round;
}

.symbol { width: var(--symbol-size, 1.35em); height: var(--symbol-size, 1.35em); flex: none }
