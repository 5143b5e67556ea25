.outing { display: grid; grid-template-columns: minmax(0, 1fr) 19rem; gap: 1.5rem; align-items: start }
@media (width < 60rem) { .outing { grid-template-columns: minmax(0, 1fr) } }

.invite-code {
  padding: .6rem;
  border-radius: var(--radius);
  background: var(--muted);
  font: 700 1.35rem ui-monospace, monospace;
  letter-spacing: .08em;
  text-align: center;
  user-select: all;
}

.friends li { align-items: center; gap: .6rem }
.badges { display: grid; flex: none; gap: .2rem; justify-items: end }
.badges:empty { display: none }
.name { min-width: 0; overflow-wrap: anywhere }

.bib {
  flex: none;
  min-width: 2.1rem;
  padding-inline: .25rem;
  border: 1.5px solid;
  border-radius: .3rem;
  font-size: .9rem;
  font-weight: 700;
  text-align: center;
}
