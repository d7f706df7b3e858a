#gates, .visitors { pointer-events: none }
.pavement { fill: var(--gravel) }
.stone { fill: #b9ad96; stroke: #8d826d; stroke-width: 1.5 }
.iron { fill: none; stroke: #25332e; stroke-width: 3; stroke-linecap: round; stroke-linejoin: round }
.lamp { fill: #fff3c4; stroke: #25332e; stroke-width: 2 }
.open .lamp { filter: drop-shadow(0 0 9px #ffe27a) }

.leaf { transition: transform 1.2s ease-in-out }
.open .leaf { transform: skewY(16deg) scaleX(0.2); transition-delay: 0.4s }

.plaque { fill: var(--tape); stroke: #fffaeb; stroke-width: 2.5; transition: fill 0.4s }
.open .plaque { fill: #1c7440 }
text { fill: #fff; font: 700 16px Helvetica, Arial, sans-serif; letter-spacing: 0.12em; text-anchor: middle }

.seal { stroke: var(--tape); stroke-width: 7; transition: opacity 0.4s }
.open .seal { opacity: 0 }

.admitted .shuffle { transition: transform 1s linear calc(0.8s + var(--turn) * 0.25s) }
.admitted .stroll { transition: transform 2s ease-out calc(1.8s + var(--turn) * 0.25s) }
.admitted .coat { animation: bob 0.3s calc(0.8s + var(--turn) * 0.25s) 10 }
@keyframes bob { 50% { translate: 0 -2px } }

.legs { stroke: #33302b; stroke-width: 4; stroke-linecap: round }
.string { fill: none; stroke: #fff; stroke-width: 1.2 }
.coat { fill: var(--coat) }
.head { fill: var(--skin) }
.hair { fill: var(--hair) }
.balloon { fill: var(--coat); stroke: #fff8; stroke-width: 1.5 }
.look-0 { --coat: #e0793c; --skin: #f3c5a2; --hair: #5b3a22 }
.look-1 { --coat: #3f8fa8; --skin: #8d5a3b; --hair: #1f1a17 }
.look-2 { --coat: #e86a9a; --skin: #e2ac82; --hair: #2e2420 }
.look-3 { --coat: #7a62b8; --skin: #f6d3b8; --hair: #d9d5cc }
.look-4 { --coat: #e9c13f; --skin: #b97c52; --hair: #3a2418 }
