.panel.viewer { container: viewer / inline-size; position: relative; display: flex; flex-direction: column; padding: 0; overflow: hidden; background: radial-gradient(circle at 50% 46%, #101c38, #05080f 75%) }

/* The warning of a fall takes its room from the picture, so that it can't move a slider that's being dragged. */
.frame { --picture: 500px; --caption: 0px; display: flex; flex-direction: column; flex: 1 0 calc(var(--picture) + var(--caption)); min-height: 0 }
.frame .by-time { margin: 0 10px 8px; padding: 6px 12px; font-size: 0.85rem }

.space { --label-size: 14px; container-type: size; flex: 1; width: 100%; height: 0; touch-action: none; user-select: none; cursor: grab; outline-offset: -3px }
.space:active { cursor: grabbing }

header { position: absolute; inset: 14px 12px auto 22px; display: flex; justify-content: space-between; align-items: start; gap: 8px; pointer-events: none }
hgroup { min-width: 0 }
h2 { display: flex; gap: 0.3em; white-space: nowrap }
.name { overflow: hidden; text-overflow: ellipsis }
header p { font-size: 0.8rem; color: var(--dim) }
.tools { display: flex; flex: none; pointer-events: auto }

/* The flag floats, so that it can't move a slider that's being dragged. */
.notice { position: absolute; top: 72px; left: 20px; width: 200px; font-weight: 600; pointer-events: none }

/* With no room beside the globe, the flag has a strip above it, which is kept even while it's empty. */
@container viewer (max-width: 790px) {
  header { position: static; order: -1; padding: 14px 12px 0 22px }
  .notice { position: relative; order: -1; top: 8px; left: 0; width: auto; height: 3rem; margin-inline: 10px }
}

/* A phone has no room beside the globe, so the selected angle's label goes under the picture. */
.caption { display: none; height: var(--caption); margin: 0; font-size: 1.1rem; font-weight: 700; font-variant-numeric: tabular-nums; text-align: center; color: var(--tone) }

@media (max-width: 700px), (max-height: 500px) {
  .frame { --caption: 1.9rem }
  .caption { display: block }
  .space :global(.lit.label) { display: none }
}

@media (max-width: 560px) {
  .frame { --picture: 88vw }
  .space { --label-size: 20px }
  .notice { height: 4.75rem }

  /* The name has a row to itself, so that "(altered)" can't push the buttons down. */
  header { flex-wrap: wrap; align-items: center; gap: 0 4px; padding: 12px 10px 0 16px }
  hgroup { display: contents }
  h2 { width: 100% }
}

@media screen and (any-pointer: coarse) {
  .frame { flex-basis: calc(min(var(--picture), var(--tallest-for-touch)) + var(--caption)) }
}

/* The labels would shrink with the picture. Beside the figures, it's as tall as they are. */
@media screen and (any-pointer: coarse) and (max-height: 500px) and (max-width: 1000px) {
  .space { --label-size: 24px }
}

@media print {
  .panel.viewer { background: none }
}
