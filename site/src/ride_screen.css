.turn { display: grid; grid-template-columns: minmax(0, 1fr) minmax(0, 2fr); gap: .9rem }
.turn section { --gap: .75rem; padding: 1rem 1.1rem }
.turn section:first-child { justify-content: space-between; align-content: space-between }
.turn .row { gap: .5rem 1.2rem }
.story { font: 1.1rem/1.35 var(--font-heading); overflow-wrap: anywhere }

.outcome { display: flex; flex-wrap: wrap; gap: 1rem; align-items: center; justify-content: space-between; overflow-wrap: anywhere }
.outcome h2 { font-size: 1.7rem }
.outcome > * { margin: 0 }
.outcome.won { background: var(--sunny) }

.ride-header { display: flex; gap: .6rem; align-items: center }
.ride-header hgroup { flex: 1; min-width: 0; gap: 0 }
.ride-header h1 { font-size: clamp(1.2rem, 3.5vw, 1.6rem) }
.ride-header p { margin: 0; font-size: .9rem }

@media (width < 56rem) {
  .turn { grid-template-columns: minmax(0, 1fr); gap: .6rem }
  .turn section { --gap: .5rem; padding: .75rem }
  .turn h2 { font-size: 1.1rem }
  .story { font-size: 1rem }
}
