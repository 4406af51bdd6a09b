.paste-box { display: grid; grid-template-columns: minmax(0, 1fr); gap: 8px }
textarea { width: 100%; min-height: 5rem; max-height: 9rem; font: 14.5px/1.4 var(--mono); font-variant-ligatures: none; white-space: pre; overflow: auto; text-overflow: clip; resize: none; background: var(--panel) }
.examples { display: flex; flex-wrap: wrap; gap: 2px }
.end { margin-inline-start: auto }

@media print {
  textarea { max-height: none; white-space: pre-wrap }
}
