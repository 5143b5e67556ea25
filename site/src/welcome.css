.welcome { display: grid; grid-template-columns: minmax(0, 1fr) 22rem; gap: 1.5rem 2.5rem; align-items: end }
h1 { font-size: clamp(2rem, 5vw, 3.2rem); line-height: 1.1 }
hgroup p { max-width: 36rem; font-size: 1.15rem }
@media (width < 56rem) { .welcome { grid-template-columns: minmax(0, 1fr) } }
