.curve, .dots { fill: none; stroke: currentColor; stroke-linecap: round; stroke-linejoin: round }
.curve.behind { opacity: 0.3; stroke-dasharray: 2 6 }
.dots { stroke-width: 6 }
.area { fill: currentColor; fill-opacity: 0.1 }
.label { translate: var(--stand-off); fill: currentColor; font-size: var(--label-size); text-anchor: middle; stroke: var(--night); stroke-width: 3; stroke-linejoin: round; paint-order: stroke }
.label.behind { fill-opacity: 0.7; font-style: italic }

.air { fill: #5aa2ff; opacity: 0.45 }
.land { stroke: #6cb8c9; stroke-linecap: round; opacity: 0.5 }
.dial { color: #4a5f8f }
.dial.dots { stroke-width: 3.5 }
.axis { color: var(--dim) }
.orbit, .apsis { color: var(--starlight) }
.orbit { stroke-width: 2 }
.buried, .buried-name { color: var(--alarm) }
.buried { stroke-width: 4 }
.buried.behind { stroke-width: 3; stroke-dasharray: 6 8; opacity: 0.85 }

/* This shares its point with perigee's label, so it goes a line lower. */
.label.buried-name { transform: translateY(1.25em); fill-opacity: 1; font-weight: 600 }

.plumb { color: var(--implied); opacity: 0.8 }
.plumb.dots { stroke-width: 4 }
.satellite { fill: var(--implied); stroke: rgb(255 224 138 / 0.3); stroke-width: 10 }
.satellite.behind { opacity: 0.5 }

.site { color: var(--site) }
circle.site { fill: currentColor; stroke: var(--night); stroke-width: 1.5 }
circle.site.behind { fill: none; stroke: currentColor; opacity: 0.6 }

.lit, .side, .guide { color: var(--tone) }
.lit.curve { stroke-width: 4 }
.lit.curve.behind { opacity: 0.6; stroke-dasharray: 1 8 }
.lit.dots { stroke-width: 8 }
.lit.area { fill-opacity: 0.27 }
.lit.label { font-size: calc(var(--label-size) * 1.3); font-weight: 700; stroke-width: 5; opacity: 1 }
.side.curve { stroke-width: 1.5 }
.guide.curve.seen { opacity: 0.55; stroke-dasharray: 5 5 }
.guide.area { fill-opacity: 0.05 }

/* A narrow picture has no room beside the orbit, so its labels move inward. */
@media (max-width: 700px) {
  .label { translate: 0 }
}

@container (max-aspect-ratio: 1.57) {
  .lit.label { translate: calc(var(--stand-off) * -0.8) -0.9em }
}

@media print {
  .globe { fill: #e6f0fc }
  .label.behind { fill-opacity: 1 }
}
