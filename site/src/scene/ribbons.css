.ribbons { fill: none; stroke: var(--tape); stroke-width: 2.5; opacity: 0.6; stroke-linecap: round; pointer-events: none }
.in-front { stroke-width: 4; opacity: 1 }
.in-front .ribbon { stroke-dasharray: 1; animation: unroll 0.6s ease-out }
@keyframes unroll { from { stroke-dashoffset: 1 } }
