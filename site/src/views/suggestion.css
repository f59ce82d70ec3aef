.suggestion {
  display: flex;
  flex-wrap: wrap;
  align-items: center;
  justify-content: center;
  gap: 0.5rem 1rem;
  padding: 0.8rem 1rem;
  background: var(--selected);
}

.suggestion > div { flex: 1 1 18rem }
.setting { font-size: clamp(1.2rem, 2.2vw, 1.55rem) }
.aim, .reach { font-size: 0.92rem }
svg { width: 9.5rem; stroke: var(--foreground) }
rect { fill: var(--card) }
text { fill: var(--foreground); stroke: none; font: 12px var(--font-figures); text-anchor: middle }
.index { fill: var(--primary-text); stroke: var(--primary-text); stroke-width: 2 }
.knurl { stroke: var(--input); stroke-width: 11; stroke-dasharray: 1 2.5 }
