path, polyline { fill: none; stroke-linecap: round; stroke-linejoin: round }

.halo { fill: none }
.picked .halo { fill: var(--tint); fill-opacity: 0.28; stroke: var(--tint); stroke-width: 70 }
.casing { stroke: var(--ink); stroke-width: 250 }
.shaft { stroke: var(--tint); stroke-width: 150 }
.grip { cursor: grab }
.grip circle { fill: var(--tint); stroke: var(--ink); stroke-width: 60 }
.grip path { stroke: var(--ink); stroke-width: 100 }

.padlock circle { fill: var(--ink); stroke: var(--cream); stroke-width: 60 }
.padlock path { stroke: var(--tint); stroke-width: 100 }
.padlock rect { fill: var(--tint) }

.crowd-route { stroke: #a3abba; stroke-width: 35 }
.crowd-route .dots { stroke-width: 150 }
.crowd-route path { stroke: #6b7384; stroke-width: 110 }

.fan { fill: var(--tint); opacity: 0.3 }
.last-trail { stroke: var(--tint); stroke-width: 260; opacity: 0.35 }

.forecast:not(.picked) { opacity: 0.7 }
.edging, .dashes { stroke-dasharray: 260 300 }
.edging { stroke: var(--ink); stroke-width: 210 }
.dashes { stroke: var(--tint); stroke-width: 140 }
.dead-end { stroke: var(--tint); stroke-width: 170 }
.onward { fill: var(--tint); stroke: var(--ink); stroke-width: 50 }

.meeting { opacity: 0.65 }
.meeting > path { stroke: var(--cream); stroke-width: 60 }
.meeting > circle { fill: var(--ink); stroke: var(--tint); stroke-width: 110 }
