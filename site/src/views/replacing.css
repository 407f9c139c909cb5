.replace { display: grid; grid-template-columns: minmax(0, 1fr); gap: 0.5rem; padding-top: 1.25rem; border-top: 1px solid var(--border); font-size: 0.9rem }
.replace > button { justify-self: end; margin-top: 0.75rem }
