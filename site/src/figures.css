path { fill: none; stroke-linecap: round; stroke-linejoin: round }
.shadow { fill: #0002 }
.far { filter: brightness(.8) }
.skin { fill: #dba072 }
.eye { fill: var(--ink) }
.mouth { stroke: var(--ink); stroke-width: 1.3 }

.helmet { fill: #d9482f }
.jumper { stroke: #f7c13d; stroke-width: 21 }
.sleeve { stroke: #e9a91c; stroke-width: 8 }
.leg { stroke: #2f7f86; stroke-width: 9 }
.stars { fill: #e9a91c; font-size: 18px; text-anchor: middle }

.tyre { fill: none; stroke: var(--ink); stroke-width: 5 }
.spokes { stroke: #fffaf0; stroke-width: 1.5; transition: rotate .9s ease-in-out }
.tubes { stroke: #d9482f; stroke-width: 4.5 }
.fittings { stroke: var(--ink); stroke-width: 6 }

.hair { fill: #4a3226 }
.coat { stroke: #4a7fc7; stroke-width: 28 }
.arm { stroke: #35609e; stroke-width: 11 }
.trousers { stroke: #454a5c; stroke-width: 13 }

.pedalling { transform-origin: -14px -60px; animation: swing .3s ease-in-out 3 }
.running { transform-origin: 0 -68px; animation: swing .3s ease-in-out 3 }
.far.pedalling, .far.running { animation-direction: reverse }
@keyframes swing { 25% { rotate: 16deg } 75% { rotate: -16deg } }

.mist { animation: drift 3s ease-in-out infinite alternate }
.mist path { fill: var(--mist) }
.mist text { fill: var(--mist-mark); font-size: 76px; font-weight: 700; text-anchor: middle }
@keyframes drift { to { translate: -5px -4px } }
