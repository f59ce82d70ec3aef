.shape { display: grid; grid-template-columns: repeat(auto-fit, minmax(11rem, 1fr)); gap: 0.75rem }
figure { margin: 0 }
figcaption { display: grid; justify-items: center; gap: 0.1rem; margin-top: 0.3rem; color: inherit; font-size: 0.85rem }
figcaption b { font-size: 1rem }

svg { display: block; width: 100%; max-width: 16rem; margin-inline: auto; overflow: visible; fill: none }
.metal, .outline, .face, ellipse { stroke: var(--foreground); stroke-width: 1.2 }
.metal { fill: url(#hatch) }
.hatch { stroke: var(--input); stroke-width: 1.5 }
.face { fill: var(--secondary) }
ellipse { fill: var(--card) }
.center, .leader { stroke: var(--muted-foreground); stroke-width: 0.7 }
.center { stroke-dasharray: 12 3 2 3 }
.measured { stroke: var(--primary-text); stroke-width: 2.2 }
text { fill: var(--foreground); font-size: 13px; text-anchor: middle }
.name { fill: var(--muted-foreground); font-size: 11px }
