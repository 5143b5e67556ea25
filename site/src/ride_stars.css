.ride-stars { display: grid; flex-basis: 100%; gap: .3rem; margin: 0 }
.count { display: flex; gap: .5rem; align-items: center }
.drawn, .drawn > span { display: flex }
.drawn :global(svg) { width: 1.4rem; height: 1.4rem; color: var(--muted-foreground) }
.lit :global(svg) { color: var(--alone); fill: currentColor }
.awards { margin: 0; padding-left: 1.2rem; list-style: disc }
p, li { margin: 0 }
