dl { display: grid; grid-template-columns: repeat(auto-fit, minmax(8.5rem, 1fr)); gap: 0.6rem; margin: 0 }
dd { margin: 0; overflow-wrap: anywhere }
.finals > div { padding: 0.5rem 0.75rem; border: var(--hairline) }
.finals dd { font-size: 0.875rem }
.finals .figure { font-size: 1.25rem; font-weight: 700 }
.drawings { display: grid; grid-template-columns: repeat(auto-fit, minmax(min(26rem, 100%), 1fr)); align-items: center; gap: 1rem 2rem; margin-top: 0.5rem }

.panel.verdict { display: flex; flex-wrap: wrap; align-items: center; gap: 1rem }
.verdict dl { flex: 1 1 28rem }

.stamp {
  margin: 0.3rem auto;
  padding: 0.25rem 0.8rem;
  border: 4px double;
  border-radius: 6px;
  font-size: 1.15rem;
  font-weight: 800;
  letter-spacing: 0.1em;
  text-transform: uppercase;
  rotate: -3deg;
}

.practice-notice { padding: 0.4rem 1rem; border-bottom: var(--hairline); background: var(--warning-soft); font-weight: 700; text-align: center }

@media print {
  .second-page { break-before: page }
}
