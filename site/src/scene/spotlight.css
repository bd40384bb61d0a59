.spotlight { fill: none; stroke-linecap: round; stroke-linejoin: round }

.shade { stroke: #1e1508; opacity: 0.55 }
.subject, .balance { stroke: #fff; stroke-width: 7 }
.range { stroke: #fff; stroke-width: 8; stroke-dasharray: 1 18 }
.ahead { fill: #e5261a; opacity: 0.22 }
.behind { fill: #1fae4d; opacity: 0.22 }
.blocked { stroke: #e5261a; stroke-width: 16 }
.shut-gate { stroke: #ff4b3e; stroke-width: 26 }

text { fill: #fff; stroke: #1e1508; stroke-width: 10; paint-order: stroke; font-family: var(--font-heading); font-weight: 700; text-anchor: middle }
