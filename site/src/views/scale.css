.approach, .close-up { container-type: inline-size; font-size: 0.85rem }
.line { display: grid; grid-template-columns: 4.7rem minmax(0, 1fr) 4.3rem; align-items: center; gap: 0.3rem }
.size { text-align: end }
.unit { text-transform: none }
svg { display: block; width: 100%; height: 32px; overflow: visible }
.close-up svg { height: 24px }

.ruler { border-bottom: var(--rule) }
.ruler line { stroke: var(--foreground) }
.ruler text { fill: var(--muted-foreground); font: 11px var(--font-figures); text-anchor: middle }

.band { fill: var(--success-soft) }
.scrap { fill: var(--destructive-soft) }
.grid { stroke: var(--border) }
.limit { stroke: var(--success-mark); stroke-width: 1.5 }
.middle { stroke-width: 1; stroke-dasharray: 4 }
.lead { stroke: var(--input) }
.planned { stroke-dasharray: 2 4 }
.planned-aim { fill: var(--card); stroke: var(--primary-text); stroke-width: 1.5 }
.held { stroke: var(--warning-mark); stroke-width: 10; stroke-dasharray: 2 }
.reach-mark { stroke: var(--warning); stroke-width: 3 }
.readings { stroke: var(--primary-text) }
.within { stroke: var(--success) }
.over { stroke: var(--destructive) }
.spread { stroke-width: 10 }
.needle { stroke-width: 3 }

.legend { display: flex; flex-wrap: wrap; justify-content: center; gap: 0.2rem 1rem; margin: 0.6rem 0 0; font-size: 0.78rem }
.legend i { display: inline-block; width: 0.7rem; height: 0.7rem; margin-inline-end: 0.35rem; vertical-align: -1px }
.key-measured { background: var(--primary-text); print-color-adjust: exact }
.key-held { background: repeating-linear-gradient(90deg, var(--warning-mark) 0 2px, transparent 2px 4px) }
.key-planned { border: 1.5px solid var(--primary-text); border-radius: 50% }
.key-limits { border-inline: 1.5px solid var(--success-mark); background: var(--success-soft) }

/* A narrow scale only has room for every other label. */
@container (max-width: 25rem) {
  .ruler text:nth-of-type(even) { display: none }
}
