.verdict { display: grid; gap: 0.4rem }
.verdict h2 { font-size: 1.7rem }

.standings { display: grid; gap: 1.25rem; margin: 0; padding: 0; list-style: none }
.standings > li { display: grid; grid-template-columns: minmax(0, 1fr); gap: 0.4rem; margin: 0; break-inside: avoid }
header { display: flex; align-items: center; gap: 0.6rem }
h3 { flex: 1; margin: 0; font: 600 1.1rem var(--font-sans) }
b { font-size: 1.1rem; font-variant-numeric: tabular-nums; white-space: nowrap }
.place { display: grid; flex: none; place-items: center; width: 1.7rem; height: 1.7rem; border-radius: 50%; background: var(--muted); font-size: 0.85rem; font-weight: 700 }
.place.first { background: var(--primary); color: var(--primary-foreground) }

.track { display: flex; height: 1.4rem; overflow: hidden; border-radius: 5px; background: var(--muted) }
.part { background: var(--tone); box-shadow: inset -1px 0 var(--card) }
.sure { background: var(--muted-foreground) }
.possible { background: repeating-linear-gradient(135deg, var(--muted-foreground) 0 2px, transparent 2px 7px) }

.parts { display: flex; flex-wrap: wrap; gap: 0.1rem 1rem; margin: 0; padding: 0; color: var(--muted-foreground); font-size: 0.85rem }
.parts li { display: flex; align-items: center; gap: 0.35rem; margin: 0 }
