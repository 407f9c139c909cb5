.seats { display: flex; flex-wrap: wrap; gap: 0.4rem }
.seats button { padding: 0.25rem 0.75rem; border-radius: 2rem }
.seats .wide-only { margin-left: -0.5rem }
.seats [aria-pressed="true"] { background: var(--foreground); color: var(--background) }
.seats small { flex: none; color: inherit; opacity: 0.75 }

.interview { display: grid; grid-template-columns: minmax(0, 8fr) minmax(0, 5fr); grid-template-rows: auto 1fr; gap: 1.25rem }
.findings { grid-row: span 2 }

.finished { display: grid; justify-items: center; gap: 0.75rem; padding-block: 3rem; outline: none; text-align: center }
.finished h2 { font-size: 1.7rem }
.finished .row { justify-content: center }

@media (max-width: 58rem) {
  .interview { grid-template-columns: minmax(0, 1fr) }
  .findings { grid-row: auto }
}
