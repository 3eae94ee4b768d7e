.leeway, .heading { margin: 1rem 0 1.1rem; font-weight: 550 }

polyline { fill: none; stroke-linejoin: round; vector-effect: non-scaling-stroke }
.chosen { stroke: var(--commitment); stroke-width: 3; --line: 3px solid var(--commitment) }
.other { stroke: var(--muted-foreground); stroke-opacity: 0.6; --line: 1px solid var(--muted-foreground) }
