.fold { display: flex; align-items: center; justify-content: start; gap: 0.5rem; font: inherit; letter-spacing: inherit; text-align: left; cursor: pointer }
.fold :global(svg) { flex: none }
header:last-child { margin-bottom: 0 }
