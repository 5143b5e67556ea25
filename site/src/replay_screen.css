.player, .summary { display: grid; grid-template-columns: minmax(0, 1fr) minmax(0, 1fr); gap: .7rem 2rem; align-items: center; padding: 1rem 1.1rem }
.player > *, .summary > * { margin: 0 }
.controls { display: flex; gap: .4rem; align-items: center }
.controls input { flex: 1; min-width: 0 }
.story { grid-row: span 2; font: 1.15rem/1.35 var(--font-heading); overflow-wrap: anywhere }
.gauges { display: flex; flex-wrap: wrap; gap: .5rem 1rem }

.summary { background: var(--sunny); overflow-wrap: anywhere }
.summary dl { grid-template-columns: repeat(3, minmax(0, 1fr)) }

@media (width < 56rem) {
  .player, .summary { grid-template-columns: minmax(0, 1fr); padding: .75rem }
  .story { min-height: 5.4em; font-size: 1rem }
}
