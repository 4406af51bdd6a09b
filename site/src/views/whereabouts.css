.whereabouts { display: grid; grid-template-columns: repeat(auto-fit, minmax(min(330px, 100%), 1fr)); gap: 24px 40px }
.stack { --gap: 10px; min-width: 0 }
.aside, dt { font-size: 0.8rem; color: var(--dim) }
.equation { font: 1.4rem Georgia, serif }
.mean { color: var(--mean) }
.eccentric { color: var(--eccentric) }
.true { color: var(--implied) }

/* The time has a line to itself, so that the heading keeps its height in flight. */
h2 span { display: block }

.anomalies { display: grid; grid-template-columns: repeat(auto-fit, minmax(6.7rem, 1fr)); margin: 0 }
dd { margin: 0; font-size: 1.2rem; font-weight: 600; font-variant-numeric: tabular-nums }

/* The number of guesses changes as the satellite moves, and the page shouldn't jump with it. So
   there's room for as many as this orbit needs, and past seven they scroll. */
.guesses { height: min((var(--rows) + 1) * (1lh + 9px), 15.5rem) }
.guesses :global(td), .guesses :global(th) { background: var(--panel); height: auto; padding-block: 4px }

@media print {
  .stack { break-inside: avoid }
  .guesses { height: auto }
}
