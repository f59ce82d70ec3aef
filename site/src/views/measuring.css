.points { display: grid; grid-template-columns: repeat(2, minmax(0, 1fr)); gap: 0.5rem }

.point {
  display: grid;
  grid-template-columns: auto minmax(0, 1fr);
  align-items: center;
  gap: 0 0.75rem;
  padding: 0.45rem 0.7rem;
  border: var(--hairline);
  line-height: 1.3;
  text-align: start;
  white-space: normal;
}

.point[aria-pressed=true] { border-color: var(--primary); background: var(--selected) }
b { font-size: 1.2rem }
.struck { color: var(--muted-foreground); text-decoration: line-through }
svg { grid-row: span 3; width: 2.4rem; height: 2.4rem; fill: none; stroke: var(--primary-text) }
svg.turned { rotate: 90deg }
circle { stroke: var(--foreground) }

/* As on a drawing, the far edge is a hidden line. */
circle.far { stroke-dasharray: 3 1.7 }

@media (max-width: 40rem) {
  .point { column-gap: 0.45rem; padding-inline: 0.45rem }
  svg { width: 1.6rem; height: 1.6rem }
}
