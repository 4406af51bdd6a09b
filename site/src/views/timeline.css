.timeline { display: flex; flex-wrap: wrap; align-items: center; gap: 4px 14px; padding: 10px 12px 10px 20px; border-top: 1px solid var(--edge); background: var(--panel) }
.primary { min-width: 6.5rem }
input { flex: 1 1 170px; width: auto; min-width: 0 }
.when { font-variant-numeric: tabular-nums }
