.question { display: flex; flex-direction: column; gap: 0.7rem }

.causes { display: grid; grid-template-columns: repeat(3, minmax(0, 1fr)); gap: 0.7rem }
.causes > div { display: grid; gap: 0.4rem; align-content: start }
h4 { margin: 0; font: 600 0.85rem var(--font-sans); color: var(--muted-foreground) }

.causes button {
  --tint: 13%;
  min-height: 2.5rem;
  height: auto;
  white-space: normal;
  background: color-mix(in srgb, var(--primary-text) var(--tint), var(--card));
  border: 1px solid color-mix(in srgb, var(--primary-text) calc(var(--tint) * 3), var(--border));
}

.causes button:hover { --tint: 24% }
.causes.waiting button, .causes button.tried { --tint: 0%; color: var(--muted-foreground) }
.causes button.tried { text-decoration: line-through }

[role="status"] {
  margin: 0;
  padding: 0.55rem 0.8rem;
  border-radius: var(--radius);
  background: var(--muted);
}

[role="status"].missed { background: light-dark(#fde8e2, #4a2420) }

@media (prefers-reduced-motion: no-preference) {
  .missed span { display: block; animation: nudge 0.3s }
}

@keyframes nudge { 25% { translate: -5px } 75% { translate: 5px } }

.hint { margin: 0 auto 0 0; color: var(--muted-foreground) }
footer { display: flex; flex-wrap: wrap; align-items: center; gap: 0.3rem; margin-top: auto }

@media (max-width: 600px) {
  .causes { gap: 0.4rem }
  .causes button { padding: 0.25rem; line-height: 1.15; min-height: 2.9rem }
}
