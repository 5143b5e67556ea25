.scene {
  --sky-top: light-dark(#a9daf0, #1c2748);
  --sky-low: light-dark(#f4f3d9, #8a5f6b);
  --far-hill: light-dark(#b9dcb0, #3c4b5e);
  --grass: light-dark(#8cc47a, #35573f);
  --leaves: light-dark(#4f9a5c, #24452f);
  --track: light-dark(#ecd9ac, #8b7c62);
  --ink: light-dark(#34302c, #17140f);
  position: relative;
  background: linear-gradient(var(--sky-top), var(--sky-low) 75%);
}

.path-orchard { --sky-top: light-dark(#fbd9a8, #2e2244); --far-hill: light-dark(#d5dc9a, #4e4a58); --grass: light-dark(#a9c66c, #46552f) }
.path-quarry { --sky-top: light-dark(#c3c9e8, #1d2136); --far-hill: light-dark(#c4bfb8, #4b4a56); --grass: light-dark(#adba86, #474f38); --track: light-dark(#ddd3c2, #837b6e) }

svg { display: block; width: 100%; height: clamp(10.5rem, 24vw, 17rem); font-family: var(--font-heading) }
.follower { transition: translate .9s ease-in-out }

/* The less balance there is, the wider the bicycle sways. */
.sway { animation: sway 1.1s ease-in-out infinite alternate }
.sway-0 { --lean: 1deg }
.sway-1 { --lean: 2.5deg }
.sway-2 { --lean: 5deg; animation-duration: .7s }
.sway-3 { --lean: 9deg; animation-duration: .4s }
@keyframes sway { from { transform: skewX(calc(-1 * var(--lean))) } to { transform: skewX(var(--lean)) } }

.confetti { transform-box: fill-box; transform-origin: center; animation: flutter 3s linear infinite }
@keyframes flutter { 70% { opacity: 1 } to { opacity: 0; transform: translateY(110px) rotate(400deg) } }

@media (prefers-reduced-motion: reduce) {
  .scene :global(*) { animation: none !important; transition: none !important }
}
