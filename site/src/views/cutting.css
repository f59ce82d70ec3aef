details { border: 0 }
summary { padding-block: 0.2rem; color: var(--muted-foreground); font-size: 0.875rem }
