.outcome { display: flex; flex-wrap: wrap; gap: 1rem; align-items: center; justify-content: space-between; overflow-wrap: anywhere }
.outcome h2 { font-size: clamp(1.3rem, 5vw, 1.7rem) }
.outcome > * { margin: 0 }
.outcome.won { background: var(--sunny) }
.untappable { pointer-events: none }

/* The picture goes above the tour's panel, which is then next to the outcome. Drawing the panel in
   another place would make it forget whether to follow the tour to its next ride. */
.tour-by-outcome > :global(header) { order: -2 }
.tour-by-outcome > .stage { order: -1 }
