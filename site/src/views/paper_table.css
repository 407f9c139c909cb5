/* The names get the room of a column and a half, and a short last block lines up with the others. */
.block { width: calc(100% * (var(--columns) + 1.5) / (var(--across) + 1.5)); break-inside: avoid }
table { width: 100%; table-layout: fixed; font-size: 0.8rem }
th, td { height: auto; padding: 0.2rem 0 0.2rem 0.4rem; font-size: inherit; text-align: right; vertical-align: baseline; white-space: normal; font-variant-numeric: tabular-nums }
th { color: inherit; font-weight: 400 }
thead th { vertical-align: bottom }
th:first-child { width: calc(100% * 1.5 / (var(--columns) + 1.5)); padding-left: 0; text-align: left }
.bold, .marked { font-weight: 700 }
.marked { background: color-mix(in srgb, var(--primary) 22%, transparent) }
