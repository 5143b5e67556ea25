.tour { display: flex; flex-wrap: wrap; gap: .6rem .5rem; align-items: center; justify-content: space-between; overflow-wrap: anywhere }
.tour { scroll-margin-top: var(--look-bars) }
.tour.card { padding-block: .8rem }
.tour > * { margin: 0 }
hgroup { gap: 0 }
h2 { font-size: clamp(1rem, 3vw, 1.15rem) }
p:empty { margin: 0 }
