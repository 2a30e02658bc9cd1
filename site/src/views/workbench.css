.workbench { display: grid; gap: 1rem; grid-template-columns: minmax(0, 5fr) minmax(0, 7fr) }
.cloth { grid-column: 1 / -1 }

header {
  display: flex;
  flex-wrap: wrap;
  justify-content: space-between;
  align-items: baseline;
  gap: 0.2rem 1.5rem;
  padding: 1rem 1.4rem 0.2rem;
}

h2 { margin: 0; font: 500 1.5rem var(--font-heading); color: inherit; outline: none }
.setting { margin: 0; color: #b9bfde; font-size: 0.9rem }

/* It lies over the foot of the knitting, so that nothing moves under her finger. */
.wrong-row { position: relative; pointer-events: none }

.wrong-row p {
  position: absolute;
  inset: auto 0 0;
  margin: 0;
  padding: 0.3rem 1rem;
  text-align: center;
  background: var(--pin);
  color: var(--cloth);
}

.row-in-words {
  display: none;
  margin: 0;
  padding: 0.35rem 1rem 0.45rem;
  font-size: 0.9rem;
  line-height: 1.3;
  background: color-mix(in srgb, white 10%, var(--cloth));
}

@media (max-width: 860px) {
  .workbench { grid-template-columns: minmax(0, 1fr); gap: 0.75rem }
  header { padding: 0.8rem 1rem 0 }
  h2 { font-size: 1.2rem }
}

/* In one column the causes are a long way down, so the knitting stays in sight if there's room.
   It then covers the chart, so it has the row that she's checking with it. */
@media (max-width: 860px) and (min-height: 680px) {
  /* The outcome scrolls no higher than this, so that the cloth can't cover it. A solved row's cloth
     was measured at up to 24rem, on a narrow phone where its words wrap, and 1rem is left under it.
     If the cloth grows, so must this. */
  .workbench { --stuck-height: 25rem }

  .row-in-words { display: block }
  .cloth { position: sticky; top: 0; z-index: 1 }
}
