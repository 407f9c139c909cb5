.welcome { display: grid; grid-template-columns: repeat(auto-fit, minmax(min(22rem, 100%), 1fr)); align-items: center; gap: 2rem 5rem; padding-block: 0.75rem }
h1 { font-size: clamp(1.9rem, 4.5vw, 2.75rem) }
em { display: block; color: var(--primary-text) }
.lead { font-size: 1.1rem }
.notice { padding: 0.6rem 1rem; border-radius: var(--radius); background: color-mix(in srgb, var(--primary) 12%, transparent) }
