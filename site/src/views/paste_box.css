.paste-box { display: grid; grid-template-columns: minmax(0, 1fr); gap: 8px; --code-min-height: 4.8rem; --code-max-height: 9rem }
.examples { display: flex; flex-wrap: wrap; gap: 2px }
.end { margin-inline-start: auto }
