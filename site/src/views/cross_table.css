mark, span { padding: 0.15rem 0.35rem; border-radius: 5px }
mark { background: var(--primary); color: var(--primary-foreground); font-weight: 700 }
