h2 + p { margin-top: -0.75rem }
mark { margin-inline: -0.35rem; padding: 0.15rem 0.35rem; border-radius: 5px; background: var(--primary); color: var(--primary-foreground); font-weight: 700 }
b { overflow-wrap: break-word }
