.outcome { display: flex; flex-wrap: wrap; gap: 1rem; align-items: center; justify-content: space-between; overflow-wrap: anywhere }
.outcome h2 { font-size: clamp(1.3rem, 5vw, 1.7rem) }
.outcome > * { margin: 0 }
.outcome.won { background: var(--sunny) }
