details { border: 0 }
summary { padding-block: 0.2rem; color: var(--muted-foreground); font-size: 0.875rem }
.minutes { flex: 1 1 12rem; min-width: 0 }
.minutes input { width: 100%; height: 2.9rem; font-size: 1.3rem }
.minutes input::placeholder { font-family: var(--font-sans); font-size: 1rem }
