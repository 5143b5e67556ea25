.outings {
  display: grid;
  grid-template-columns: repeat(auto-fill, minmax(min(100%, 19rem), 1fr));
  gap: 1rem;
  padding: 0;
  list-style: none;
}

.outings a {
  display: grid;
  grid-template-columns: auto 1fr;
  gap: 0 1rem;
  align-items: center;
  height: 100%;
  color: inherit;
  text-decoration: none;
  overflow-wrap: anywhere;
}

.outings a:hover { border-color: var(--primary) }
.outings strong { font: 600 1.2rem var(--font-heading) }
.outings :global(svg) { grid-row: span 2; width: 2.2rem; height: 2.2rem; color: var(--primary-text) }

.invitation { justify-items: center; align-items: center; width: min(100%, 28rem); margin-inline: auto; padding: 2.5rem 1.5rem; text-align: center }
.invitation > :global(svg) { width: 3.5rem; height: 3.5rem; color: var(--primary-text) }
