@import "stet/look";

@palette { color: #9c3552; gray: warm }

:root {
  --font-heading: "Iowan Old Style", "Palatino Linotype", Palatino, Georgia, serif;
  --cloth: #1b2038;
  --yarn: #f3e3c4;

  /* These three are for marks on the cloth, which is dark in both color schemes. */
  --alarm: #ff9d8a;
  --found: #8fe3a8;
  --pin: #ffd95e;
}

html, body { background: light-dark(#f7f2ea, #141217) }

.page {
  display: grid;
  gap: 1rem;
  max-width: 78rem;
  margin-inline: auto;
  padding: 1rem 1.25rem 3rem;
}

.page > * { min-width: 0 }

.masthead {
  display: flex;
  flex-wrap: wrap;
  justify-content: space-between;
  align-items: end;
  gap: 0.4rem 2rem;
}

.masthead h1 { margin: 0; font-size: 1.9rem }
.masthead p { margin: 0; color: var(--muted-foreground) }
[role="tabpanel"] { padding: 0; margin: 0 }

/* The menus above the knitting, in Drill and in Free practice. */
.choices {
  display: flex;
  flex-wrap: wrap;
  align-items: center;
  gap: 0.5rem 1.2rem;
  margin-bottom: 0.8rem;
}

.choices label { display: flex; align-items: center; gap: 0.5rem }
.choices select { width: auto }
.choices p { margin: 0 0 0 auto }

h3 { font-family: var(--font-heading) }
.card h3 { margin: 0; font-size: 1.3rem }
.card h3 small { display: block; font: 0.85rem var(--font-sans); color: var(--muted-foreground) }

.cloth { background: var(--cloth); color: #f4efe6; border-radius: 14px; overflow: hidden }

/* Each pattern is knitted in its own yarn. */
.yarn-cats_paw { --yarn: #f4c3c8 }
.yarn-horseshoe { --yarn: #c9dfc0 }
.yarn-diamonds { --yarn: #c3d9f2 }
.yarn-zigzag { --yarn: #f0d391 }
.yarn-windows { --yarn: #dccbf2 }
.yarn-shawl_wing { --yarn: #f6c9a8 }

@media (max-width: 600px) {
  .page { padding-inline: 0.6rem; gap: 0.75rem }
  .masthead h1 { font-size: 1.5rem }
  .choices label { flex-direction: column; align-items: stretch; width: 100% }
  .choices p { margin: 0 }
}
