.question { display: flex; flex-direction: column; gap: 0.7rem }

.causes { display: grid; grid-template-columns: repeat(3, minmax(0, 1fr)); gap: 0.7rem }
.causes > div { display: grid; gap: 0.4rem; align-content: start }
h4 { margin: 0; font: 600 0.85rem var(--font-sans); color: var(--muted-foreground) }

.causes button { min-height: 2.5rem; height: auto; white-space: normal; border-color: var(--primary-text) }
.causes.waiting button { border-color: var(--border); color: var(--muted-foreground) }
.causes button.tried { text-decoration: line-through; border-color: var(--border) }

[role="status"] {
  margin: 0;
  padding: 0.55rem 0.8rem;
  border-radius: var(--radius);
  background: var(--muted);
}

[role="status"].missed { background: light-dark(#fde8e2, #4a2420) }

@media (max-width: 600px) {
  .causes { gap: 0.4rem }
  .causes button { padding: 0.25rem; line-height: 1.15; min-height: 2.9rem }
}
