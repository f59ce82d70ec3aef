.title-block { display: grid; grid-template-columns: minmax(0, 1fr) minmax(0, 2.6fr); overflow-wrap: anywhere }
.name { display: grid; align-content: center; gap: 0.15rem; padding: 0.75rem 1rem }
h1 { font-size: 1.6rem; line-height: 1.15 }
h1, p, dl, dd { margin: 0 }
dl { display: grid; grid-template-columns: repeat(3, minmax(0, 1fr)); gap: 0 }
dl > div { padding: 0.4rem 0.75rem; border-inline-start: var(--hairline) }
dl > div:nth-child(n + 4) { border-top: var(--hairline) }
dd { font-size: 0.95rem }

/* The job's choices may leave the last row short. */
dl > div:last-child:nth-child(7) { grid-column: 1 / -1 }
dl > div:last-child:nth-child(8) { grid-column: 2 / -1 }

dl > div:first-child dd { font-weight: 700 }

@media screen and (max-width: 50rem) {
  .title-block { grid-template-columns: minmax(0, 1fr) }
  dl { grid-template-columns: repeat(2, minmax(0, 1fr)) }
  dl > div { border-top: var(--hairline) }
  dd { font-size: 0.85rem }
}
