.names { display: grid; gap: 0.6rem }
ul { display: grid; gap: 0.15rem; margin: 0; padding: 0; outline: none }
ul:empty { display: none }
li, form { display: flex; flex-direction: row; align-items: center; gap: 0.5rem }
input { flex: 1; min-width: 0; width: 100% }
li input:not(:hover, :focus) { border-color: transparent; background: none; box-shadow: none }

/* The options have a card to themselves, so they go side by side. */
.of-option ul { grid-template-columns: repeat(auto-fill, minmax(min(15rem, 100%), 1fr)); gap: 0.4rem 1.5rem }
.of-option li input:not(:hover, :focus) { border-color: var(--border) }
.of-option form { max-width: 30rem }
