.chart { width: 100%; max-width: 340px; margin-inline: auto; fill: none }
.horizon { fill: #0a1226; stroke: #4a5f8f }
.grid { stroke: #2b3a5e; stroke-width: 0.7 }
.lowest { stroke: var(--site); stroke-width: 0.7; stroke-dasharray: 2 3 }
text { fill: var(--dim); text-anchor: middle; dominant-baseline: central }
.compass { font-size: 11px; font-weight: 600 }
.height { font-size: 8px }
.track { stroke: var(--starlight); stroke-width: 1.5; stroke-linecap: round; stroke-linejoin: round }
.start { fill: var(--night); stroke: var(--starlight) }
.outdated { opacity: 0.6 }
.in-sky { fill: var(--implied); stroke: rgb(255 224 138 / 0.3); stroke-width: 7 }

@media print {
  .horizon { fill: none }
}
