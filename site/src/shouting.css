.shouts { display: flex; flex-wrap: wrap; gap: .4rem; align-items: center; font-size: .9rem }
.shouts button { border-radius: 1rem 1rem 1rem .2rem }
.shouts [aria-pressed=true] { background: var(--primary); color: var(--primary-foreground); opacity: 1 }

@media (width < 44rem) { .shouts button { padding-inline: .4rem } }

.bubbles { position: absolute; inset: 0; pointer-events: none }

.bubble {
  position: absolute;
  margin: 0;
  padding: .35em .8em;
  border-radius: 1em;
  background: #fffdf7;
  box-shadow: 0 2px 8px #0003;
  color: #2c2823;
  font: 600 clamp(.8rem, 1.7vw, 1.15rem) / 1.2 var(--font-heading);
  transition: opacity .9s;
  animation: pop .25s ease-out;
}

.from-parent { top: 3%; right: 56%; border-bottom-right-radius: .1em; color: #2b548f }
.from-child { bottom: 68%; left: 53%; max-width: 44%; border-bottom-left-radius: .1em }
.bubble.lingering { opacity: .6 }

.echo { display: flex; height: 1.75rem }

.echo p {
  display: flex;
  gap: .3em;
  align-items: center;
  min-width: 0;
  margin: 0;
  padding-inline: .7em;
  border: 1px solid var(--alone);
  border-radius: 1em 1em 1em .2em;
  background: var(--sunny);
  font-size: .9rem;
  white-space: nowrap;
  animation: pop .25s ease-out;
}

.echo .lingering { border-color: var(--border); background: none }
.echo strong { font-family: var(--font-heading) }
.caller { overflow: hidden; text-overflow: ellipsis }

@keyframes pop { from { scale: .6; opacity: 0 } }
