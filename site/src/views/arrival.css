.screen { overflow-wrap: anywhere }
.changes { display: grid; gap: 0.5rem; margin: -0.75rem 0 0; padding: 0; list-style: none; font-size: 0.9rem }
.changes li { padding: 0.5rem 0.75rem; border-radius: var(--radius); background: var(--paper) }
.replace { display: flex; flex-wrap: wrap; align-items: center; gap: 0.5rem 1rem; padding-top: 1.25rem; border-top: 1px solid var(--border) }
.replace p { flex: 1 1 10rem; font-size: 0.9rem }
