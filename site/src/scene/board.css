svg { touch-action: none; cursor: crosshair }

.goal { fill: none; stroke: var(--green); stroke-width: 7 }

.latch { cursor: pointer }
.latch rect { fill: #fffaf0; stroke: #30363a; stroke-width: 4 }
.latch[data-gate="sorting"] rect { fill: #ffd23e }
.latch:hover rect { stroke-width: 9 }
.latch text { fill: #30363a; font-size: 42px; font-weight: 700; text-anchor: middle }

.you { fill: var(--green); font: italic 700 52px var(--font-heading); text-anchor: middle }
