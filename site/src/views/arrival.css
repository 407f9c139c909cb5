.screen { overflow-wrap: anywhere }
.changes { display: grid; gap: 0.5rem; margin: -0.75rem 0 0; padding: 0; list-style: none; font-size: 0.9rem }
.newcomer { margin-top: -0.75rem; font-size: 0.9rem }
.changes li, .newcomer { padding: 0.5rem 0.75rem; border-radius: var(--radius); background: var(--paper) }
