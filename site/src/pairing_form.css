form > p { margin: 0 }
.pair { display: grid; grid-template-columns: minmax(0, 1fr) auto minmax(0, 1fr); gap: .5rem; align-items: end }
.paths { display: grid; grid-template-columns: repeat(auto-fit, minmax(11.5rem, 1fr)); gap: .5rem }

.paths label {
  display: flex;
  gap: .6rem;
  align-items: center;
  padding: .6rem .8rem;
  border: 1px solid var(--border);
  border-radius: var(--radius);
  cursor: pointer;
}

.paths label:has(:checked) { border-color: var(--primary); background: var(--accent) }
.paths span { display: grid }
.paths small { color: var(--muted-foreground) }

.tour-offer { display: flex; flex-wrap: wrap; gap: .5rem 1rem; align-items: center; justify-content: space-between; padding-top: 1rem; border-top: 1px solid var(--border) }
