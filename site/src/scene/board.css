.board, .writing { font-family: Helvetica, Arial, sans-serif; font-weight: 700 }
.board { cursor: pointer; outline: none }
.writing { pointer-events: none }
.leg { fill: #6d4a2c }
.frame { fill: var(--paint) }
.edge { fill: color-mix(in srgb, var(--paint) 60%, black) }
.face { fill: #fffaeb }

.halo { fill: #fff; opacity: 0; transition: opacity 0.2s }
.board:hover .halo { opacity: 0.5 }
.board.selected .halo { opacity: 1; filter: drop-shadow(0 0 10px #fff8c4) }
.board:focus-visible .halo { opacity: 1; stroke: #1d2420; stroke-width: 3 }

.number-disc { fill: #fffaeb; stroke: var(--paint); stroke-width: 4 }
.sign-number { fill: #24211c; font-size: 20px; text-anchor: middle }
.paint-name { fill: var(--on-paint); stroke: var(--paint); stroke-width: 5; stroke-linejoin: round; paint-order: stroke; font-size: 13px; letter-spacing: 0.16em; text-transform: uppercase }

.word text { fill: #24211c; stroke: #fffaeb; stroke-width: 4; stroke-linejoin: round; paint-order: stroke }
.word.taped text { fill: #fff; stroke: none }
.tape { fill: var(--tape); opacity: 0; transform: translateY(46px) rotate(14deg); transition: opacity 0.6s, transform 0.6s ease-in }
.taped .tape { opacity: 1; transform: none; transition-duration: 0.15s, 0s }
.bow { stroke: #7d0d16; stroke-width: 1; stroke-linejoin: round }

.stamp { animation: stamp 0.3s ease-in }
.stamp rect { fill: #fffaeb }
.stamp .rule { fill: none; stroke: #1c7440; stroke-width: 2 }
.stamp text { fill: #1c7440; font-size: 15px; text-anchor: middle }
@keyframes stamp { from { opacity: 0; transform: scale(2.4) } }
