svg { display: block; width: 100%; max-width: 21rem; margin-top: 0.8rem }
text { font-size: 12px; text-anchor: middle; dominant-baseline: central; fill: var(--muted-foreground) }
rect { fill: var(--sheet); stroke: var(--rule) }
circle { fill: var(--sheet); stroke: var(--ready); stroke-width: 2 }

.walls { fill: var(--paper); stroke: var(--wood); stroke-width: 3 }
.route { fill: none; stroke: var(--ready); stroke-width: 2.5; stroke-dasharray: 1 6; stroke-linecap: round }
.door { font-size: 11px }
.visited rect { stroke: var(--ready) }
.pending rect { fill: var(--ready) }
.pending text { fill: var(--sheet); font-weight: 700 }
.visited .remaining { fill: var(--ready); font-weight: 700 }
