.rules { display: grid; grid-template-columns: repeat(auto-fit, minmax(min(100%, 15rem), 1fr)); gap: 1.5rem 2.5rem; font-size: .95rem }
section, ul { display: grid; grid-template-columns: minmax(0, 1fr); gap: .6rem; align-content: start }
h3 { font: 600 1.2rem var(--font-heading); color: var(--primary-text) }
h3, p, ul, li { margin: 0; padding: 0 }
li { display: flex; gap: .6rem }
li :global(svg) { flex: none; width: 1.3rem; height: 1.3rem; color: var(--primary-text) }
.bumps { display: flex; flex-wrap: wrap; gap: .3rem .8rem; align-items: end; font-size: .85rem }
.bumps > span { display: flex; gap: .3rem; align-items: end }

.rules-dialog { width: 62rem; max-width: calc(100vw - 2rem); white-space: normal }
header { margin-bottom: 1rem }
