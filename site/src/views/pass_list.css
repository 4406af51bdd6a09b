.passes { --gap: 10px; min-width: 0 }
.searching { margin-inline-start: 10px; font-weight: 400; color: var(--dim) }
[aria-busy=true] :is(.count, .pass-table) { opacity: 0.6 }
.count { color: #b7c2da }
.pass-table { --row-background: var(--panel); max-height: 32rem }
.pass-table :global(th) { background: var(--panel) }
.sighting { display: grid; justify-items: start; font-variant-numeric: tabular-nums; white-space: nowrap }
.sighting small { color: var(--dim) }
