.choices { display: grid; grid-template-columns: repeat(auto-fit, minmax(12rem, 1fr)); gap: .6rem }

.choice {
  display: grid;
  grid-template-columns: auto minmax(0, 1fr);
  grid-template-rows: auto 1fr;
  gap: 0 .7rem;
  align-items: start;
  height: auto;
  padding: .75rem;
  border: 2px solid var(--primary);
  border-radius: var(--radius);
  background: var(--card);
  box-shadow: 0 3px 0 var(--primary);
  text-align: start;
  white-space: normal;
  transition: opacity .2s, translate .1s, box-shadow .1s;
}

.choice:hover { background: color-mix(in srgb, var(--primary) 8%, var(--card)) }
.choice strong { font: 600 1.15rem var(--font-heading) }
.choice small { color: var(--muted-foreground); font-size: .83rem; line-height: 1.3 }
.picture { display: grid; grid-row: span 2; align-self: center; color: var(--primary-text) }
.picture :global(svg) { width: 1.8rem; height: 1.8rem }

.choice[aria-disabled=true] { border-color: var(--border); background: var(--card); box-shadow: none; opacity: .55; cursor: default }
.choice[aria-pressed=true] { border-color: var(--primary); background: var(--primary); opacity: 1; translate: 0 3px }
.choice[aria-pressed=true] * { color: var(--primary-foreground) }

@media (width < 44rem) {
  .choices { grid-template-columns: none; grid-auto-flow: column; grid-auto-columns: minmax(0, 1fr); gap: .4rem }
  .choice { grid-template: auto auto 1fr / minmax(0, 1fr); gap: .15rem; justify-items: center; padding: .5rem .35rem; text-align: center }
  .choice strong { font-size: .95rem; line-height: 1.15 }
  .choice small { font-size: .74rem }
  .picture { grid-row: auto }
}
