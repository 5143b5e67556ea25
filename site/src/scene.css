.scene {
  --sky-top: #a9daf0; --sky-low: #f4f3d9; --sun: #ffe28a; --cloud: white; --far-hill: #b9dcb0;
  --grass: #8cc47a; --leaves: #4f9a5c; --wood: #7a4f2d; --stone: #8d867c; --water: #8fcbe6;
  --track: #ecd9ac; --ink: #34302c; --mist: white; --mist-mark: #8aa3b5;
  position: relative;
  background: linear-gradient(var(--sky-top), var(--sky-low) 75%);
}

.path-orchard { --sky-top: #fbd9a8; --far-hill: #d5dc9a; --grass: #a9c66c }
.path-quarry { --sky-top: #c3c9e8; --far-hill: #c4bfb8; --grass: #adba86; --track: #ddd3c2 }

/* In dark mode, every path is ridden at dusk. */
@media (prefers-color-scheme: dark) {
  .scene {
    --sky-top: #1c2748; --sky-low: #8a5f6b; --sun: #f3ead0; --cloud: #5d5c80; --far-hill: #3c4b5e;
    --grass: #35573f; --leaves: #24452f; --wood: #3d2614; --stone: #524e4c; --water: #41628a;
    --track: #8b7c62; --ink: #17140f; --mist: #aaa7c4; --mist-mark: #55527a;
  }
}

svg { display: block; width: 100%; height: clamp(10.5rem, 24vw, 17rem); font-family: var(--font-heading) }
.follower { transition: translate .9s ease-in-out }

/* The less balance there is, the wider the bicycle sways. */
.sway { animation: sway 1.1s ease-in-out infinite alternate }
.sway-0 { --lean: 1deg }
.sway-1 { --lean: 2.5deg }
.sway-2 { --lean: 5deg; animation-duration: .7s }
.sway-3 { --lean: 9deg; animation-duration: .4s }
@keyframes sway { from { transform: skewX(calc(-1 * var(--lean))) } to { transform: skewX(var(--lean)) } }

.confetti { transform-box: fill-box; transform-origin: center; animation: flutter 3s linear infinite }
@keyframes flutter { 70% { opacity: 1 } to { opacity: 0; transform: translateY(110px) rotate(400deg) } }

@media (prefers-reduced-motion: reduce) {
  .scene :global(*) { animation: none !important; transition: none !important }
}
