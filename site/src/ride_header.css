header { display: flex; gap: .6rem; align-items: center }
hgroup { flex: 1; min-width: 0; gap: 0 }
h1 { font-size: clamp(1.2rem, 3.5vw, 1.6rem) }
p { margin: 0; font-size: .9rem }
