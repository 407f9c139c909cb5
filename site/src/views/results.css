.group { display: grid; grid-template-columns: minmax(0, 1fr) minmax(0, 3fr); gap: 1rem 3rem; align-items: start }
.chart { --bar-height: 1.6em; font-size: clamp(1rem, 2vw, 1.25rem) }
.chart :global(small) { font-size: 0.9rem }
.disputes { display: grid; grid-template-columns: minmax(0, 7fr) minmax(0, 5fr); gap: 1.25rem }

@media (max-width: 58rem) {
  .group, .disputes { grid-template-columns: minmax(0, 1fr) }
}
