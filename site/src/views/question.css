.question { display: grid; grid-template-columns: minmax(0, 1fr); gap: 1rem; max-width: none }
hgroup { text-align: center }
h2 { font-size: 1.7rem }
.caption { color: var(--muted-foreground); font-size: 0.85rem }
.reminder { padding: 0.75rem 1rem; border-radius: var(--radius); background: var(--paper) }
.choices { display: flex; flex-wrap: wrap; gap: 0.5rem }
.choices > :first-child { margin-right: auto }

@media (max-width: 30rem) {
  .choices .primary { width: 100% }
}
