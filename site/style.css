@import "stet/look";

/* The color is layout dye, on a sheet of warm paper. */
@palette { color: #1f4e8c; gray: warm }

:root {
  --background: var(--card);
  --radius: 3px;
  --font-size: 16px;
  --font-sans: "Helvetica Neue", Helvetica, Arial, "Liberation Sans", sans-serif;
  --font-figures: ui-monospace, "SF Mono", Menlo, Consolas, "Liberation Mono", monospace;
  --rule: 1.5px solid var(--foreground);
  --hairline: 1px solid var(--border);
}

@media screen {
  html, body { background: var(--secondary) }
}

main {
  display: grid;
  grid-template-columns: minmax(0, 1fr);
  gap: 1.25rem;
  max-width: 78rem;
  margin-inline: auto;
  padding: 1.25rem clamp(0.75rem, 3vw, 2rem) 4rem;
}

p { margin: 0 }

.paper { background: var(--card); border: var(--rule) }
.outlined { border: 1px solid var(--input); background: var(--card) }
.outlined:hover { background: var(--muted) }
.figure { font-family: var(--font-figures); font-variant-numeric: tabular-nums }

.caption {
  color: var(--muted-foreground);
  font-size: 0.72rem;
  font-weight: 600;
  letter-spacing: 0.08em;
  text-transform: uppercase;
}

/* A sheet of paper is ruled into panels, each under a caption. */
.panel { display: grid; grid-template-columns: minmax(0, 1fr); align-content: start; gap: 0.5rem; padding: 0.8rem 1rem }
.panel + .panel { border-top: var(--hairline) }
.panel > h2 { margin: 0; color: var(--foreground); font-weight: 700 }

.panel table { font-size: 0.9rem; font-variant-numeric: tabular-nums }

@page { margin: 12mm }

@media print {
  html { font-size: 12.5px }
  :root { --font-size: 12.5px }
  main { display: block; padding: 0 }
  :focus-visible { outline: none }
  .paper { margin-bottom: 0.75rem }
  .panel :is(th, td) { height: auto; padding: 0.25rem 0.4rem }
}
