.operations { margin: 0; padding: 0; list-style: none }
li { display: grid; grid-template-columns: 3.25rem minmax(0, 1fr); margin: 0; outline: none; scroll-margin: 5rem }
li + li { border-top: var(--hairline) }

.op-number {
  grid-row: span 2;
  padding-top: 0.65rem;
  border-inline-end: var(--hairline);
  color: var(--muted-foreground);
  font-size: 1.1rem;
  font-weight: 700;
  text-align: center;
}

li[aria-current] .op-number { background: var(--primary); color: var(--primary-foreground) }
header { display: flex; align-items: center; justify-content: space-between; gap: 0.5rem; padding: 0.65rem 1rem }
header button { flex: none; color: var(--primary-text) }
h2 { margin: 0; font-size: 1.05rem }
.standing { margin: 0; font-size: 0.875rem }
.body { display: grid; grid-template-columns: minmax(0, 1fr); gap: 0.85rem; padding: 0.2rem 1rem 1.1rem }

@media (max-width: 40rem) {
  li { grid-template-columns: 2.2rem minmax(0, 1fr) }
  header, .body { padding-inline: 0.65rem }
}
