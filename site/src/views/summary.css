dt, .source { font-size: 0.8rem; color: var(--dim) }
dd { margin: 0 }
.figure { font-size: 1.2rem; font-weight: 600; font-variant-numeric: tabular-nums }
.source { font-size: 0.75rem; font-style: italic }
