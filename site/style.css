@import "stet/look";

@palette { color: #2f6f4f; gray: warm }

:root {
  --radius: .8rem;
  --font-size: 1rem;
  --font-heading: "Iowan Old Style", "Palatino Linotype", Palatino, Georgia, serif;
  --background: light-dark(#fbf7ee, #12100e);
  --sunny: light-dark(#fdf1c7, #3a3420);
  --holding: #3d6fb4;
  --alone: #cf6a12;
}

h1, h2, .brand { font-family: var(--font-heading) }
h1 { font-size: clamp(1.6rem, 4vw, 2.2rem); overflow-wrap: anywhere }
h2 { font-size: 1.3rem }
.shell > header > .row { flex-wrap: nowrap; gap: clamp(0rem, 2vw - .5rem, .5rem) }
.brand { font-size: clamp(.9rem, 4.1vw, 1.05rem); line-height: 1.1 }
.columns > form { align-content: start }
.account-link .wide-only { max-width: 10rem; overflow: hidden; text-overflow: ellipsis; white-space: nowrap }
.account-link { display: flex; gap: .5rem; align-items: center; color: inherit; text-decoration: none }

/* A ride and its replay have the same frame. */
.ride { display: grid; grid-template-columns: minmax(0, 1fr); gap: .9rem; margin-top: -.6rem }
.stage { padding: 0; overflow: hidden }

.sign-in { width: 100%; max-width: 24rem; margin-inline: auto }
.signed-out { visibility: hidden }
.sign-in-again { width: 26rem; border: 0; background: none; box-shadow: none }
.sign-in-again[open] { display: grid; gap: 1rem }
.sign-in-again > .row { order: -1 }
.sign-in-again::backdrop { background: var(--background) }
fieldset[name=code] { display: contents }
