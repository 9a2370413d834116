svg { display: block; width: 100%; background: var(--sand) }
text { fill: var(--foreground); font-size: 12px; text-anchor: middle }
.map { border-radius: var(--radius) }
.pin circle { fill: light-dark(#1b7f95, #6cc5d8); stroke: var(--sand); stroke-width: 2 }
.pin text { font-weight: 600; paint-order: stroke; stroke: var(--sand); stroke-width: 4 }
.trail line { stroke: var(--primary-text); stroke-width: 1.5; stroke-dasharray: 1 4; stroke-linecap: round }
.trail circle { fill: var(--card) }
.trail text { fill: var(--primary-text); font-size: 10px; font-weight: 700 }
.north { fill: var(--muted-foreground) }
