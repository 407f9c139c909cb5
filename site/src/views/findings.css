.bars { display: grid; grid-template-columns: fit-content(45%) 1fr auto; gap: 0.55em 0.75rem; margin: 0; padding: 0; container-type: inline-size }
.bars li { display: grid; grid-column: 1 / -1; grid-template-columns: subgrid; align-items: center }
.bars span { font-size: min(1em, 45cqw / var(--ems)) }
.bars b { font-variant-numeric: tabular-nums; text-align: right; white-space: nowrap }
.bar { height: var(--bar-height, 1rem); min-width: 2px; border-radius: 5px; background: var(--tone) }

@media (prefers-reduced-motion: no-preference) {
  .bar { transition: width 0.4s }
}

.circles { display: grid; grid-template-columns: repeat(auto-fit, minmax(min(17rem, 100%), 1fr)); justify-content: center; gap: 1.5rem 1rem; margin: 0; padding: 0; list-style: none }

.circles li { width: 100%; max-width: 24rem; margin-inline: auto }

/* A triangle leaves the bottom of its ring empty. */
.circles p { margin-top: -4%; color: var(--circle); font-size: 0.9rem; font-weight: 600; text-align: center; text-wrap: balance }
