path, polyline { fill: none; stroke-linecap: round; stroke-linejoin: round }

.crowd-trail { stroke: #a3abba; stroke-width: 55 }
.edging { stroke: var(--ink); stroke-width: 250 }
.trail { stroke: var(--tint); stroke-width: 170 }
