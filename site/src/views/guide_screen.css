h2 { margin: 0.8rem 0 0.2rem; font: 600 1.4rem var(--font-heading) }
p, figure { margin: 0 }
.lead { max-width: 46rem; margin-bottom: 0.9rem; color: var(--muted-foreground) }

.stitches, .slips { display: grid; gap: 0.8rem; margin-bottom: 2.2rem }
.stitches { grid-template-columns: repeat(auto-fit, minmax(10rem, 1fr)) }
.slips { grid-template-columns: repeat(auto-fill, minmax(min(28rem, 100%), 1fr)) }

.card { display: flex; flex-direction: column; gap: 0.5rem; padding: 0.9rem }

.card h3 {
  display: flex;
  flex-wrap: wrap;
  align-items: center;
  gap: 0.1rem 0.4rem;
  font-size: 1.2rem;
}

h3 small { margin-left: auto }
.stitches h3 small { width: 100% }
.card button { align-self: start; margin-top: auto }

.before-after, .off-needle { display: grid; grid-template-columns: 1fr 1fr; gap: 0.6rem }
.off-needle { align-items: center }

figcaption {
  margin-top: 0.2rem;
  font-size: 0.85rem;
  text-align: center;
  color: var(--muted-foreground);
}

svg.cloth { display: block; width: 100%; border-radius: 8px }
