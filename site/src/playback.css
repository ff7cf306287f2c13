path, polyline { fill: none; stroke-linecap: round; stroke-linejoin: round }

.crowd-trail { stroke: #a3abba; stroke-width: 55 }
.edging { stroke: var(--ink); stroke-width: 250 }
.trail { stroke: var(--tint); stroke-width: 170 }

.bend { fill: var(--tint); stroke: var(--ink); stroke-width: 50 }
.glance { stroke: var(--tint); stroke-width: 70; stroke-dasharray: 120 180 }
.space { fill: var(--tint); fill-opacity: 0.25; stroke: var(--tint); stroke-width: 50 }
