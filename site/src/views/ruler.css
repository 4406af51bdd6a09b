/* All 69 columns share the width if they can. On a narrow screen the line wraps between fields,
   and a column stays wide enough for the names and values beneath it. */
.ruler { --cell: max(100cqw / 69.05, clamp(12.5px, 100cqw / 25.05, 13.5px)); display: flex; flex-wrap: wrap; row-gap: 10px }
.segment { display: flex; align-items: start }

.field { display: flex; flex-direction: column; align-items: center; gap: 0; padding: 0; min-width: 0; width: auto; opacity: 1; background: none }
.cells { display: flex }
.cell { width: var(--cell); display: grid; text-align: center; font-family: var(--mono) }
.column { font-size: calc(var(--cell) * 0.54); line-height: 16px; letter-spacing: -0.04em; color: var(--dim) }
.character { font-size: calc(var(--cell) * 1.2); line-height: 32px; height: 34px; white-space: pre; overflow: hidden }

.field .character { color: var(--tone); background: color-mix(in srgb, var(--tone) 11%, transparent); border-bottom: 2px solid var(--tone) }
.field .cell:first-child .character { border-top-left-radius: 5px; border-left: 1px solid var(--panel) }
.field .cell:last-child .character { border-top-right-radius: 5px; border-right: 1px solid var(--panel) }
.field:enabled:hover .character { background: color-mix(in srgb, var(--tone) 28%, transparent) }
.field:enabled[aria-pressed=true] .character { background: var(--tone); color: var(--night); font-weight: 700 }
.field[aria-pressed=true] .column { color: var(--tone) }

.cell.misfit .column { color: var(--alarm) }
.cell.misfit .character { background: var(--alarm); color: var(--night); border-bottom-color: var(--alarm) }
.field:disabled { --tone: var(--dim) }
.check { margin-left: 2px; color: var(--success) }
.check.failed { color: var(--alarm) }

/* These may be wider than their field, and mustn't push its neighbors out of their columns. */
.name, .value { width: 0; display: flex; justify-content: center; white-space: pre; line-height: 17px }
.name { margin-top: 3px; font-size: 11.5px; color: var(--tone) }
.value { font-size: 12.5px }

.restored { font-family: var(--mono); color: var(--foreground) }
.implied { color: var(--implied); text-decoration: underline dotted; text-underline-offset: 0.22em }
.restored.omitted { font-family: inherit; font-style: italic; color: var(--dim) }
.value .omitted { font-size: 11px }

/* This field is narrow, and has the check digit on its right but a gap on its left. */
[data-field=set_number] .omitted { translate: -0.45em }

/* A fill may not be printed, so these are outlined. */
@media print {
  .field:enabled[aria-pressed=true] .character { color: var(--tone); background: none }
  .field:enabled[aria-pressed=true] .cells { outline: 1.5px solid var(--tone) }
  .cell.misfit .character { color: var(--alarm); background: none; outline: 1.5px solid }
}
