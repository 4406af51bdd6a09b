svg { width: 100%; height: 280px; fill: none }
ellipse { stroke: var(--starlight); stroke-width: 1.3 }
.scaffold { stroke: var(--dim); stroke-width: 0.7; stroke-dasharray: 2 3 }
.earth { fill: #4a90f0 }
.hand { fill: currentColor; stroke: currentColor }
.hand path { fill-opacity: 0.16; stroke-width: 0.7 }
.mean { color: var(--mean) }
.eccentric { color: var(--eccentric) }
.true { color: var(--implied) }
