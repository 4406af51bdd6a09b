.inspector { display: flex; flex-direction: column; gap: 9px; min-height: 385px }
.elements { display: grid; grid-template-columns: repeat(6, minmax(0, 1fr)); gap: 6px }
.elements button { padding-inline: 0; font: italic 600 1.1rem Georgia, serif; color: var(--tone); background: color-mix(in srgb, var(--tone) 13%, transparent) }
.elements button[aria-pressed=true] { color: var(--night); background: var(--tone) }

hgroup { display: flex; flex-wrap: wrap; justify-content: space-between; align-items: baseline; column-gap: 8px }
h2 { color: var(--tone) }
.place { margin: 0; font-size: 0.8rem; color: var(--dim) }
.reading { display: flex; flex-wrap: wrap; align-items: baseline; gap: 8px; font-size: 1.1rem }
.written { padding: 2px 5px; border-radius: 5px; font-family: var(--mono); white-space: pre; color: var(--tone); background: color-mix(in srgb, var(--tone) 13%, transparent) }
.arrow { color: var(--dim) }
.role { color: var(--soft) }
.addition { font-size: 0.8rem; color: var(--dim) }
.minus { color: var(--implied); font-weight: 700; text-decoration: underline dotted }

/* On a small phone, perigee's latitude only sometimes wraps, which would move its slider in mid-drag. */
@media (max-width: 380px) {
  .finding:has(+ .drift) { min-height: 2lh }
}

@media print {
  .elements button[aria-pressed=true] { color: var(--tone); background: none; outline: 2px solid; outline-offset: -2px }
}
