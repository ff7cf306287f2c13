path { fill: none; stroke-linecap: round; stroke-linejoin: round }

.halo { fill: none }
.selected .halo { fill: var(--tint); fill-opacity: 0.28; stroke: var(--tint); stroke-width: 70 }
.casing { stroke: var(--ink); stroke-width: 250 }
.shaft { stroke: var(--tint); stroke-width: 150 }
.grip { cursor: grab }
.grip circle { fill: var(--tint); stroke: var(--ink); stroke-width: 60 }
.grip path { stroke: var(--ink); stroke-width: 100 }
