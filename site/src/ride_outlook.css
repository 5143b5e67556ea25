.outlook { display: grid; gap: .2rem; justify-content: start }
p { display: grid; grid-template-columns: 8em auto; gap: .5rem; place-items: center start; margin: 0; font-size: .92rem; white-space: nowrap }
.most-stars { display: flex; gap: .3rem; align-items: center }
.most-stars :global(svg) { color: var(--alone) }
