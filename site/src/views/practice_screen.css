.choices {
  display: flex;
  flex-wrap: wrap;
  align-items: center;
  gap: 0.5rem 1.2rem;
  margin-bottom: 0.8rem;
}

label { display: flex; align-items: center; gap: 0.5rem }
select { width: auto }
p { margin: 0 0 0 auto }

@media (max-width: 600px) {
  label { display: grid; grid-template-columns: 4rem 1fr; width: 100% }
  p { margin: 0 }
}
