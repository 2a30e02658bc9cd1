path { stroke-linejoin: round }

.place { fill: transparent; stroke-width: 3.5; cursor: pointer; outline: none }
.place:focus-visible { stroke: white; stroke-dasharray: 7 5 }

.place[aria-checked="true"] {
  fill: color-mix(in srgb, var(--pin) 16%, transparent);
  stroke: var(--pin);
}

@media (hover: hover) {
  .place:hover:not([aria-checked="true"]) { fill: #ffffff26; stroke: #ffffff70 }
}

.needle-row { fill: transparent }

.frame { pointer-events: none }

@media (prefers-reduced-motion: no-preference) {
  .frame { animation: settle 0.35s ease-out }
}

@keyframes settle { from { opacity: 0; translate: 0 -14px } }

.frame path {
  fill: color-mix(in srgb, var(--found) 14%, transparent);
  stroke: var(--found);
  stroke-width: 3.5;
}

.frame .tag { fill: var(--found); stroke: var(--cloth); stroke-width: 2 }
.frame text { fill: #0d2a17; font-size: 19px; font-weight: 600; text-anchor: middle }
