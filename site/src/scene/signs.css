g { --ink: #3d2812; font-family: var(--font-heading); font-weight: 700; pointer-events: none }
.ewes { --ink: #8a3508 }
.lambs { --ink: #174c7c }

.board { fill: #f3e2bd; stroke: #46311e; stroke-width: 6; stroke-linejoin: round }
text { fill: var(--ink); text-anchor: middle }
.pen-name { font-size: 46px }
.on-board { text-anchor: start }
.lifted .pen-name { stroke: #fffaf0; stroke-width: 14; stroke-linejoin: round; paint-order: stroke }

/* The halo keeps a count clear of whoever is standing under it. */
.pen-count { font-size: 92px; font-variant-numeric: lining-nums; stroke: #fffaf0; stroke-width: 16; stroke-linejoin: round; paint-order: stroke }
:is(.forcing, .race) .pen-count { font-size: 72px }

@container (width < 36rem) {
  g > * { scale: var(--growth) }
}
