path { stroke-linecap: round; stroke-linejoin: round }

.paddock { fill: #b3b072 }
.dust { fill: #d3b283 }
.trodden { fill: #b99366 }
.ewe-ground { fill: #d9a877 }
.lamb-ground { fill: #a5bbb0 }
.pebbles { stroke: #6b4a26; stroke-width: 5; opacity: 0.16 }
.tufts { fill: none; stroke: #66702f; stroke-width: 3; opacity: 0.32 }
.hay { fill: #e9cd76; opacity: 0.75 }
.straw { stroke: #b8923a; stroke-width: 4 }

.fence-shadow { stroke: #3a2410; stroke-width: 130; opacity: 0.2 }
.fence { stroke: #58402a; stroke-width: 120 }
.fence-top { stroke: #93744f; stroke-width: 50 }
.posts { stroke: #46311e; stroke-width: 240 }
.post-tops { stroke: #ab8c64; stroke-width: 130 }

.shade { fill: #2c3413; opacity: 0.22 }
.leaves-0 { fill: #6f8b5c }
.leaves-1 { fill: #59764d }
.leaves-2 { fill: #839c69 }
