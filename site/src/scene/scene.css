.zone { fill: #fff; fill-opacity: 0.1; stroke: #fff; stroke-opacity: 0.7; stroke-width: 4; stroke-dasharray: 4 18; stroke-linecap: round }

.leaf { --paint: #e4e9ea; stroke-linecap: round }
.leaf[data-gate="sorting"] { --paint: #ffd23e }
.leaf-edge { stroke: #30363a; stroke-width: 16 }
.leaf-bar { stroke: var(--paint); stroke-width: 9 }
.hinge { fill: var(--paint); stroke: #30363a; stroke-width: 5 }

.arrow { fill: none; stroke: var(--ewe); stroke-width: 18; stroke-linecap: round; stroke-linejoin: round; opacity: 0.75 }
.arrow.to-lambs { stroke: var(--lamb) }
