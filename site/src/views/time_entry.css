.time-entry { display: flex; flex-flow: row wrap; align-items: center; gap: 6px; width: 100%; max-width: none }
label { margin-inline-end: 6px; color: var(--dim) }
input { flex: 1 1 10.5rem; width: 10.5rem; max-width: 13rem; font-variant-numeric: tabular-nums }
button { align-self: center }
.alert { width: 100% }

@media (max-width: 560px) {
  label { width: 100% }
  input { flex-basis: 9rem; width: 9rem; max-width: none }
}
