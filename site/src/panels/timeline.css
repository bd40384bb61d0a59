.timeline { display: flex; align-items: center; gap: 0.75rem; padding: 0.4rem 0.75rem; border: 1px solid var(--edge); border-radius: 10px; background: var(--paper) }

.chart { position: relative; flex: 1; height: 3.6rem; border-bottom: 2px solid var(--edge) }
.chart svg, .chart input { position: absolute; inset: 0; width: 100%; height: 100% }
.chart svg { overflow: visible }
.chart small { position: absolute; left: 0.5rem; color: var(--muted-foreground); font-size: 0.7rem }

.stress-area { fill: #e0a020; opacity: 0.7 }
.stress-limit { stroke: var(--alarm); stroke-dasharray: 4 4; vector-effect: non-scaling-stroke }

/* The slider is only a cursor, which lies over the chart. */
input { margin: 0; padding: 0; border-radius: 0; appearance: none; background: none; cursor: ew-resize }
input::-webkit-slider-runnable-track { height: 100%; background: none }
input::-webkit-slider-thumb { width: 5px; height: 3.6rem; margin: 0; appearance: none; border: 0; border-radius: 3px; background: var(--foreground) }
input::-moz-range-track { background: none }
input::-moz-range-thumb { width: 5px; height: 100%; border: 0; border-radius: 3px; background: var(--foreground) }

.readout { display: grid; width: 5rem; margin: 0; font-size: 0.8rem; font-variant-numeric: tabular-nums }
.readout b { font: 700 1.3rem var(--font-heading) }

.span { fill: var(--alarm) }
.span.turnback { fill: var(--turnback) }
.span.wrong-pen { color: var(--wrong-pen) }
.span.over-limit { color: var(--over-limit) }

/* These may last just one tick, and the stroke keeps them a few pixels wide even on a phone. */
.span:is(.wrong-pen, .over-limit) { fill: currentColor; stroke: currentColor; stroke-width: 3; stroke-linejoin: round; vector-effect: non-scaling-stroke }

.takeover { position: absolute; inset-block: 0; border-left: 2px dotted var(--foreground) }
.takeover span { position: absolute; top: 40%; left: 0.3rem; font-size: 0.7rem; font-weight: 600; line-height: 1; white-space: nowrap }
.takeover.late span { left: auto; right: 0.4rem }

@container (width < 37rem) {
  .timeline { flex-wrap: wrap; row-gap: 0.4rem }
  .take-over { flex: 100% }
}

@media (height < 32rem) {
  .timeline { flex-wrap: wrap }
  .chart { flex-basis: 100%; order: 1 }
}
