.progress { display: grid; gap: 0.6rem; margin-top: 1.5rem }
header { display: flex; flex-wrap: wrap; align-items: baseline; gap: 0.2rem 1rem }
header button { margin-left: auto }
h3 { margin: 0; font-size: 1.3rem }
p { margin: 0; max-width: 50rem }

ul { display: grid; grid-template-columns: repeat(8, 1fr); gap: 0.5rem; margin: 0; padding: 0 }

li {
  --rung: var(--primary-text);
  display: grid;
  gap: 0.35rem;
  margin: 0;
  padding: 0.6rem 0.7rem;
  border: 1px solid var(--border);
  border-radius: var(--radius);
  background: var(--card);
}

li.mastered { --rung: light-dark(#25794a, #6fd196) }
small { color: var(--muted-foreground) }

.rungs { display: flex; gap: 3px }

.rungs i { flex: 1; height: 5px; border-radius: 3px; background: var(--border) }
.rungs i.reached { background: var(--rung) }

@media (max-width: 1200px) { ul { grid-template-columns: repeat(4, 1fr) } }
@media (max-width: 640px) { ul { grid-template-columns: repeat(2, 1fr) } }
