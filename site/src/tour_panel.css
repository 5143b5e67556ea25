.tour { display: flex; flex-wrap: wrap; gap: .6rem 1rem; align-items: center; justify-content: space-between; padding-block: .8rem; overflow-wrap: anywhere }
.tour > * { margin: 0 }
hgroup { gap: 0 }
h2 { font-size: 1.1rem }
