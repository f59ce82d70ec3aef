.opening {
  display: grid;
  grid-template-columns: repeat(auto-fit, minmax(min(26rem, 100%), 1fr));
  align-items: center;
  gap: 2rem 3rem;
  padding-block: clamp(0.5rem, 4vh, 3rem) 1.25rem;
}

.pitch { display: grid; gap: 1rem }
h1 { margin: 0; font-size: clamp(2.3rem, 5.5vw, 4rem); line-height: 1 }
.lead { max-width: 44rem; font-size: 1.15rem }
.pitch .row > * { height: 2.9rem; padding-inline: 1.1rem }
.preview { display: grid; grid-template-columns: minmax(0, 1fr); gap: 0.4rem; font-size: 0.9rem }

.outline { display: grid; grid-template-columns: repeat(5, 1fr); margin: 0; padding: 0; list-style: none }
.outline li { margin: 0; padding: 0.9rem 1rem; font-size: 0.9rem }
.outline li + li { border-inline-start: var(--hairline) }
.outline h2 { margin: 0 0 0.3rem; font-size: 1.05rem }
.outline .figure { color: var(--primary-text) }

@media (max-width: 60rem) {
  .outline { grid-template-columns: 1fr }
  .outline li + li { border-inline-start: 0; border-top: var(--hairline) }
}
