path { stroke-linecap: round; stroke-linejoin: round }

.shadow { fill: #3a2410; opacity: 0.17 }
.ewe-body { --wool: #eee2c8; --skin: #41342c }
.lamb-body { --wool: #fff; --skin: #6c5a51 }
.fleece { fill: var(--wool); stroke: #8d7a5c; stroke-width: 2.5 }
.topknot { fill: var(--wool) }
.tail { fill: none; stroke: var(--wool); stroke-width: 11 }
.face { fill: var(--skin) }
.ears { stroke: var(--skin); stroke-width: 9 }
.stripe { fill: none; stroke: var(--ewe); stroke-width: 13 }
.spot { fill: var(--lamb) }

.arms { stroke: #e3a97e; stroke-width: 13 }
.shirt { fill: var(--green) }
.plait { fill: none; stroke: #8a3d16; stroke-width: 10 }
.brim { fill: #6a4524; stroke: #35200d; stroke-width: 3 }
.crown { fill: #8a5f35; stroke: #f0d9a4; stroke-width: 4 }

.fright { fill: #e5261a }
.bubble circle { fill: #fffaf0; stroke: #30363a; stroke-width: 3 }
.bubble text { fill: #30363a; font-size: 38px; font-weight: 800; text-anchor: middle }
.bubble.alarmed circle { fill: var(--alarm); stroke: #fff }
.bubble.alarmed text { fill: #fff }
.stray { fill: none; stroke: var(--alarm); stroke-width: 7; stroke-dasharray: 16 10 }
