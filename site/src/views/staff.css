path, circle { fill: currentColor }
.staff-lines, .ledger, .stem { fill: none }
.staff-lines { stroke: var(--staff); stroke-width: 0.7 }
.ledger { stroke: var(--staff); stroke-width: 1 }
.stem { stroke: currentColor; stroke-width: 1.15 }
.lit { color: var(--wrong-key) }
