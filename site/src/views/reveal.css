.reveal { display: flex; flex-direction: column; gap: 0.6rem }
header { display: flex; justify-content: space-between; align-items: center; gap: 1rem }
h3 { outline: none; scroll-margin-top: var(--stuck-height) }
h4 { margin: 0; font-size: 1rem }
p, dl, dd { margin: 0 }

.slips {
  display: grid;
  grid-template-columns: repeat(auto-fit, minmax(17rem, 1fr));
  gap: 0.8rem 1.5rem;
}

/* The first slip of a pair is on the right, as it is on the needle. */
.slips { direction: rtl }
.slip { direction: ltr; display: grid; gap: 0.35rem; align-content: start }

dl { display: grid; grid-template-columns: auto auto 1fr; align-items: center; gap: 0.15rem 0.6rem }
dt, .sums { font-size: 0.85rem; color: var(--muted-foreground) }

/* Like the chart, a strip is read from the right. */
.strip, .changed { display: flex; direction: rtl; font-size: 1.1rem }
.changed { --square: light-dark(#fdefb8, #5a4a1c); min-width: 4px }
.changed:empty { background: var(--primary-text) }

.unknit { font-weight: 600 }
.ledger { padding: 0.55rem 0.8rem; border-radius: var(--radius); background: var(--muted) }
