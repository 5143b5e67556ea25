.turn { display: grid; grid-template-columns: minmax(0, 1fr) minmax(0, 2fr); gap: .9rem }
section { --gap: .75rem; justify-content: space-between; padding: 1rem 1.1rem; overflow-wrap: anywhere }
.row { gap: .8rem 1.2rem }
.row:empty { display: none }
.story { font: 1.3rem/1.35 var(--font-heading) }

@media (width < 56rem) {
  .turn { grid-template-columns: minmax(0, 1fr); gap: .6rem }
  section { --gap: .5rem; padding: .75rem }
  h2 { font-size: 1.1rem }
  hgroup { gap: 0 }
  hgroup p { margin: 0; font-size: .85rem }
  .story { font-size: 1rem }
}
