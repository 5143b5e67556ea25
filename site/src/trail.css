.trail { display: flex; gap: .5rem; padding: .5rem .75rem; font-size: .85rem }
ol { display: grid; flex: 1; grid-template-columns: repeat(12, minmax(0, 1fr)); margin: 0; padding: 0; list-style: none }
li, .legend { display: grid; grid-auto-rows: 1.55rem; align-items: center; padding-block: .15rem }
li { position: relative; justify-items: center; margin: 0 }
li > span { display: grid; place-items: center }
li :global(svg) { width: 1.1rem; height: 1.1rem }
.legend, .count, .unknown { color: var(--muted-foreground) }
.level { font-weight: 700 }

.home-straight { background: var(--sunny) }
.home-straight:nth-child(10) { border-radius: .6rem 0 0 .6rem }
.home-straight:last-child { border-radius: 0 .6rem .6rem 0 }
.trail li[aria-current] { z-index: 1; border-radius: .6rem; outline: 2px solid var(--primary); outline-offset: -1px }
li[aria-current] .count { color: var(--primary-text); font-weight: 700 }

.ground { align-self: end; padding-bottom: .1rem }

.bump {
  display: grid;
  place-items: end center;
  width: 1.5rem;
  border-radius: 1rem 1rem .15rem .15rem;
  color: #2a1a0c;
  font-size: .78rem;
  font-weight: 700;
  line-height: 1.1;
}

.bump-smooth { height: 2px; background: var(--input) }
.bump-pebbles { height: .9rem; background: #f0d79a }
.bump-root { height: 1.2rem; background: #f2ae63 }
.bump-pothole { height: 1.4rem; background: #f08a72 }

/* A hold is a solid block and a letting go is open lines, so that neither relies on its color. */
.grip { display: grid; place-items: center; width: 1.45rem; height: 1.45rem }
.grip-hold { border-radius: .2rem; background: var(--holding); color: white }
.grip-let_go { color: var(--alone) }
.grip-let_go :global(svg) { width: 100%; height: 100%; stroke-width: 2.5 }

@media (width < 40rem) {
  .trail { gap: .2rem; padding-inline: .4rem }
  .legend { font-size: .62rem }
  .bump, .grip { width: 1.3rem }
  .grip { height: 1.3rem }
  li :global(svg) { width: .95rem; height: .95rem }
}
