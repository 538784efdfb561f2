.chart {
  --range: color-mix(in srgb, var(--water) 18%, transparent);
  --run: color-mix(in srgb, #2fb596 38%, transparent);
  --dry: color-mix(in srgb, #ee7a2c 38%, transparent);
  margin: 0;
  padding: 1rem 1.25rem;
  border: 1px solid var(--border);
  border-radius: var(--radius);
  background: var(--paper);
  break-inside: avoid;
  print-color-adjust: exact;
}
figcaption { display: flex; flex-wrap: wrap; justify-content: space-between; align-items: baseline; gap: 0 1rem; margin: 0 }
h3 { font-size: 1.25rem; color: var(--foreground) }
.readout { margin: 0; font-size: .85rem; font-variant-numeric: tabular-nums; color: var(--muted-foreground) }
.readout strong { color: var(--foreground) }

.plot { position: relative; height: 17rem; margin: 2.5rem .3rem 2.2rem 2.7rem; font-size: .75rem; color: var(--muted-foreground); touch-action: pan-y; cursor: crosshair }
.plot > span { position: absolute; white-space: nowrap; pointer-events: none }

/* SVG's y runs down, so the drawing is flipped. */
.plot > svg { display: block; width: 100%; height: 100%; overflow: visible; scale: 1 -1; box-shadow: 0 1px var(--border), 0 -1px var(--border) }
line, polyline { fill: none; vector-effect: non-scaling-stroke; stroke-linejoin: round }
.short { fill: var(--drought); opacity: .07 }
.dry { fill: var(--dry) }
.run { fill: var(--run) }
.range { fill: var(--range) }
.stress { stroke: var(--drought); stroke-width: 1.5 }
.now { stroke: var(--muted-foreground) }
.likely { stroke: var(--water); stroke-width: 3 }
.unwatered { stroke: var(--muted-foreground); stroke-width: 1.5; stroke-dasharray: 4 4 }

.level { right: calc(100% + .4rem); translate: 0 50% }
.date { top: 100%; translate: -50% }
.date::before { content: ""; display: block; width: 1px; height: 5px; margin-inline: auto; background: currentColor }
.rain { bottom: calc(100% + 2px); display: grid; justify-items: center; translate: -50%; line-height: 1.2; color: var(--primary-text) }
.short-label { right: .4rem; padding-top: .15rem; color: var(--drought) }
.now-label { bottom: .15rem; padding-left: .3rem; font-weight: 600; color: var(--foreground) }
.dot { width: 12px; height: 12px; border: 3px solid var(--water); border-radius: 50%; background: var(--paper); translate: -50% 50% }

.legend { display: flex; flex-wrap: wrap; gap: .2rem 1.1rem; margin: 0; padding: 0; font-size: .8rem; color: var(--muted-foreground) }
.legend li { display: flex; align-items: center; gap: .4rem; margin: 0 }
.legend li::before { content: ""; width: 1.1rem; height: .75rem }
.legend .key-likely::before { height: 3px; background: var(--water) }
.legend .key-unwatered::before { height: 0; border-top: 2px dashed }
.key-range::before { background: var(--range) }
.key-run::before { background: var(--run) }
.key-dry::before { background: var(--dry) }

@media (max-width: 40rem) {
  .chart { padding-inline: .75rem }
  .plot { height: 13rem; font-size: .7rem }
}
