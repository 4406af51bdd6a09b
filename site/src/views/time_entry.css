.time-entry { display: flex; flex-flow: row wrap; align-items: center; gap: 6px; width: 100%; max-width: none }
label { color: var(--dim) }
[for=time] { margin-inline-end: 6px }
#time { flex: 1 1 10.5rem; width: 10.5rem; max-width: 14rem; font-variant-numeric: tabular-nums }
button { align-self: center }
.alert { width: 100% }

/* This is at the row's end, so that it stays under the pointer as the zone's name comes and goes. */
.local-time { margin-inline: auto 8px; white-space: nowrap }

/* With no room for a zone's name beside the box, the name and the switch have the row above it. */
@container viewer (max-width: 790px) {
  [for=time] { order: -2; flex: 1 1 calc(100% - 9rem); margin: 0; overflow-wrap: anywhere }
  .local-time { order: -1; align-self: start }
  #time { flex-basis: 9rem; width: 9rem; max-width: none }
}
