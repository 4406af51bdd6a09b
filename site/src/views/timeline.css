.timeline { display: flex; flex-wrap: wrap; align-items: center; gap: 4px 14px; padding: 10px 12px 10px 20px; border-top: 1px solid var(--edge); background: var(--panel) }
.primary { min-width: 6.5rem }
input { flex: 1 1 170px; width: auto; min-width: 0 }

/* This keeps its width as the time runs, so that the slider beside it does too. An offset reaches into the gap. */
.shown { display: grid; width: 12.5rem; margin: 0; font-variant-numeric: tabular-nums }
.when { white-space: nowrap }
.from-epoch { font-size: 0.75rem; color: var(--dim) }
