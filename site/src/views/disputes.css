h2 + small { display: block; margin-top: -0.75rem }
header { display: grid; grid-template-columns: minmax(0, 1fr) auto; align-items: baseline; gap: 0 0.6rem; margin-bottom: 0.7rem }
header small { grid-area: 2 / 1 / 3 / 3 }
h3 { margin: 0; font: 600 1rem var(--font-sans) }

.key { display: flex; flex-wrap: wrap; gap: 0.3rem 0.9rem; margin: -0.5rem 0 0; padding: 0; font-size: 0.85rem }
.key li { display: flex; align-items: center; gap: 0.35rem; margin: 0 }

.spread, .dispute { break-inside: avoid }
.scale { position: relative; margin: 0 14px 0.5rem; background: linear-gradient(var(--border) 0 0) center / 100% 2px no-repeat }
.scale > * { position: absolute }
.span { top: calc(50% - 4px); height: 8px; border-radius: 4px; background: var(--tone) }
.shared { inset-block: -6px; width: 2px; translate: -50%; background: var(--foreground) }
.letters { flex: none; width: auto; min-width: 26px; height: 26px; font-size: 0.75rem; text-transform: none; white-space: nowrap }
.mark { margin-top: 1px; translate: -50%; box-shadow: 0 0 0 1.5px var(--tone) }

.stands { display: grid; grid-template-columns: repeat(2, minmax(0, 1fr)); gap: 1rem; font-size: 0.85rem; line-height: 1.35; text-align: center }
