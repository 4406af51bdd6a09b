.passes { --gap: 10px; min-width: 0 }
.searching { margin-inline-start: 10px; font-weight: 400; color: var(--dim) }
[aria-busy=true] :is(.count, .pass-table) { opacity: 0.6 }
.count { color: var(--soft) }
.pass-table { --row-background: var(--panel); max-height: 33.5rem }
.pass-table :global(th) { background: var(--panel) }
.row-link { color: var(--primary); white-space: nowrap }
.sighting, .stamp { display: flex; flex-wrap: wrap; align-items: baseline; column-gap: 0.4em; font-variant-numeric: tabular-nums }
.stamp { width: 100% }
.sighting small { color: var(--dim) }

@media screen and (any-pointer: coarse) {
  .pass-table { max-height: min(33.5rem, var(--tallest-for-touch)) }
}

@media print {
  .passes { display: block }
  .passes > :not(.pass-table), .passes > :global(p.alert) { margin-bottom: var(--gap); break-after: avoid }
  .pass-table :global(tr) { break-inside: avoid }
  [aria-busy=true] :is(.count, .pass-table) { opacity: 1 }
}
