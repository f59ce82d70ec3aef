.setup { max-width: 72rem }
h1 { margin: 0 }
form { display: block; max-width: none }
.panel { padding: 1rem 1.25rem }
.fields { display: grid; grid-template-columns: repeat(auto-fill, minmax(15rem, 1fr)); align-items: start; gap: 0.75rem 1.25rem }
.tick-box { display: grid; grid-column: 1 / -1; justify-items: start; gap: 0.25rem }
input { min-width: 0 }
small { font-size: 0.8rem }
small.danger { color: var(--destructive) }
.suffix { white-space: nowrap }
.buttons { padding: 1rem 1.25rem; border-top: var(--rule) }

/* The two limits share a row. */
@media (min-width: 40rem) {
  label:has(#field-lower) { grid-column-start: 1 }
}
