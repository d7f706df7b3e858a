.zenith { stop-color: var(--sky) }
.haze { stop-color: var(--haze) }
.sun { fill: var(--sun); filter: drop-shadow(0 0 14px var(--sun)) }
.cloud { fill: var(--cloud); opacity: 0.9 }
.hill { fill: var(--hill) }
.grass { fill: var(--grass) }
.tuft { fill: none; stroke: var(--blade); stroke-width: 2; stroke-linecap: round }
.trunk { fill: #6d4a2c }
.crown { fill: var(--leaf) }
.crown-light { fill: var(--leaf-light) }

.footpath { fill: none; stroke-linecap: round }
.verge { stroke: var(--blade); stroke-width: 30 }
.gravel { stroke: var(--gravel); stroke-width: 27 }
.steps { stroke: #0002; stroke-width: 4; stroke-dasharray: 3 13 }

.rim { fill: var(--gravel) }
.mown { fill: var(--mown) }
.water { fill: var(--water) }
.ripple { fill: none; stroke: #fffa; stroke-width: 2; stroke-linecap: round }
.soil { fill: #7a5638 }
.stem { fill: none; stroke: #7cc061; stroke-width: 2; stroke-linecap: round }
.petals-0 { fill: #f78fb8 }
.petals-1 { fill: #fff3f6 }
.petals-2 { fill: #c69bf0 }
.petals-3 { fill: #ffb36b }
