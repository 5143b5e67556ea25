.pair { display: flex; flex-wrap: wrap; gap: .2rem .5rem; align-items: center; justify-content: space-between }
.riders { min-width: 0; white-space: normal; overflow-wrap: anywhere }
.place, .total { white-space: nowrap }
.ride-links { display: inline-flex; gap: .2rem; vertical-align: middle }

.ride-links a {
  display: grid;
  place-items: center;
  width: 1.75rem;
  height: 1.75rem;
  border: 1px solid var(--border);
  border-radius: .4rem;
  color: inherit;
  font-weight: 600;
  text-decoration: none;
}

.ride-links a:hover { border-color: var(--primary) }
.ride-links .starred { background: var(--sunny) }

/* On a phone each row is a card, and its rides get a line of their own. */
.board :global(td):has(.ride-links) { flex-basis: 100%; order: 1 }
