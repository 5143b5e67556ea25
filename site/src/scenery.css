.layer { transition: translate .9s ease-in-out }
.sun { fill: var(--sun) }
.cloud { fill: var(--cloud); opacity: .75 }
.hill { fill: var(--far-hill) }
.grass { fill: var(--grass) }
.way { fill: var(--track) }
.trunk { fill: var(--wood) }
.leaves { fill: var(--leaves) }
.apples { stroke: #e0523c; stroke-width: 10; stroke-linecap: round }
.rock { fill: var(--stone) }
.water { fill: var(--water) }
.duck { fill: #fffaf0 }
.beak { fill: #f29a2e }

.numeral { fill: #fffaf0; font-size: 19px; font-weight: 700; text-anchor: middle }
.shape-pebbles { stroke: var(--stone); stroke-width: 9; stroke-linecap: round }
.shape-root { fill: var(--wood) }
.shape-pothole { fill: #40342a; stroke: #a08a63; stroke-width: 3; stroke-linejoin: round }

.tape { stroke: white; stroke-width: 12; stroke-dasharray: 7 }
.pole { stroke: #fffaf0; stroke-width: 5; stroke-linecap: round }
.flag { fill: #d9482f }
.flag-text { fill: white; font-size: 18px; font-weight: 700; text-anchor: middle }
