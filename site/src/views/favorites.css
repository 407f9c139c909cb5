h2 + p { margin-top: -0.75rem }
mark, span { padding: 0.15rem 0.35rem; border-radius: 5px }
mark { background: var(--primary); color: var(--primary-foreground); font-weight: 700 }
b { display: block; width: max-content; max-width: min(14rem, 35vw); overflow-wrap: anywhere }
