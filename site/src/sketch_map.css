svg { width: 100%; max-width: 24rem; height: auto; border-radius: var(--radius); background: var(--map-paper) }
line { stroke: var(--map-line) }
.path { stroke: var(--primary-text); stroke-width: 3; stroke-dasharray: 1 7; stroke-linecap: round }
circle { fill: var(--primary); stroke: var(--card); stroke-width: 2 }
text { fill: var(--muted-foreground); font-size: 12px; font-weight: 700 }
.pin { fill: var(--primary-foreground); text-anchor: middle; dominant-baseline: central }
.legs { padding: 0; list-style: none }
.legs:not(:has(li)) { display: none }
.closed circle { fill: var(--muted); stroke: var(--destructive) }
.closed .pin { fill: var(--muted-foreground); text-decoration: line-through }
.unpublished circle { fill: var(--card); stroke: var(--primary-text); stroke-dasharray: 4 3 }
.unpublished .pin { fill: var(--primary-text) }
