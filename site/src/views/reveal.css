.reveal { display: flex; flex-direction: column; gap: 0.6rem }
header { display: flex; justify-content: space-between; align-items: center; gap: 1rem }
h3 { outline: none; scroll-margin-top: var(--stuck-height, 1rem) }
h4 { margin: 0; font-size: 1rem }
p, dl, dd { margin: 0 }

.slips {
  display: grid;
  grid-template-columns: repeat(auto-fit, minmax(min(17rem, 100%), 1fr));
  gap: 0.8rem 1.5rem;
}

/* The first slip of a pair is on the right, as it is on the needle. */
.slips { direction: rtl }
.slip { direction: ltr; display: grid; gap: 0.35rem; align-content: start }

dl { display: grid; gap: 0.15rem; container-type: inline-size }
dt, .sums { font-size: 0.85rem; color: var(--muted-foreground); white-space: nowrap }
dt { width: 2.4rem }

/* Sums that don't fit beside the strips go above Chart and below Yours, and not between them. */
dl > div { display: flex; flex-wrap: wrap; align-items: center; gap: 0 0.6rem }
dl > div:first-child { flex-wrap: wrap-reverse }

/* Like the chart, a strip is read from the right. */
.strip, .changed { display: flex; direction: rtl }

/* Both strips are as wide as the longer, whose symbols shrink if they must to fit by its label. */
.strip {
  --symbol-size: min(1.5rem, (100cqi - 3.1rem) / var(--squares));
  width: calc(var(--squares) * var(--symbol-size));
}

.changed { --square: light-dark(#fdefb8, #5a4a1c); min-width: 4px }
.changed:empty { background: var(--primary-text) }

.account { scroll-margin-bottom: 0.35rem }
.unknit { font-weight: 600 }
.ledger { padding: 0.55rem 0.8rem; border-radius: var(--radius); background: var(--muted) }
