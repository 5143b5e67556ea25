.rides { display: grid; gap: .75rem; padding: 0; list-style: none }
.rides li { display: flex; flex-wrap: wrap; gap: .5rem .75rem; align-items: center }
.rides li.mine { border: 2px solid var(--primary) }
.who { display: grid; flex: 1 1 14rem; overflow-wrap: anywhere }
.who strong { font: 600 1.2rem var(--font-heading) }
.who small { color: var(--muted-foreground) }

.track { flex-basis: 100%; border-bottom: 3px dashed var(--border) }

.track span {
  display: flex;
  justify-content: end;
  min-width: 1.5rem;
  margin-bottom: -3px;
  border-bottom: 3px solid var(--primary);
  color: var(--primary-text);
  transition: width .8s;
}

.track :global(svg) { width: 1.5rem; height: 1.5rem }
.won { color: var(--primary-text); font-weight: 700 }
.won::before { content: "★ " / "" }
