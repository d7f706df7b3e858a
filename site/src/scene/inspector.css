#inspector { transition: transform 0.7s ease-in-out; pointer-events: none }
.uniform { fill: #2a3559 }
.skin { fill: #f3c5a2 }
.buttons { stroke: #efb92c; stroke-width: 3; stroke-linecap: round; stroke-dasharray: 0 8 }
.reel { fill: #fffaeb; stroke: var(--tape); stroke-width: 5 }
.line { fill: none; stroke: #4a382c; stroke-width: 1.5; stroke-linecap: round }
.portrait { flex: none; width: 3.3rem; border-radius: 50%; background: #dce8cf }
