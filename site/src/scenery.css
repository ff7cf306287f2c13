.asphalt { fill: #454d5e }
.zebra, .diagonal, .stop-line, .diamond { fill: none; stroke: #737b8b }
.zebra { stroke-width: 2600; stroke-dasharray: 0 300 500 200 }
.diagonal { stroke-width: 2000; stroke-dasharray: 480 480 }
.stop-line, .diamond { stroke-width: 170 }

.flagstone { fill: #ecdfc6; stroke: #e0d1b4; stroke-width: 50 }
.curb { fill: none; stroke: #c4b699; stroke-width: 170 }
.roof { fill: #8d8578 }
.vent { fill: #a29a8c; stroke: #776f63; stroke-width: 80 }

.car-0 { --paint: #b5a268 }
.car-1 { --paint: #7f9bb0 }
.car-2 { --paint: #b07c76 }
.car-3 { --paint: #86a48f }
.bodywork { fill: var(--paint) }
.glass { fill: #2f3644 }
.headlights { stroke: #fff3c9; stroke-width: 150; stroke-linecap: round }

.bakery { --sign: #b9631d }
.books { --sign: #1f7a68 }
.florist { --sign: #bb3f78 }
.records { --sign: #6a4bb5 }
.cafe { --sign: #8f4a2b }
.noodles { --sign: #c2372f }
.hatter { --sign: #2b5fa8 }
.toys { --sign: #15808f }

/* A closed shop fades into the street, so that the open ones stand out. */
.shop { --walls: color-mix(in oklab, var(--sign) 16%, #aaa293); --canvas: #c9c0ae }
.shop.open { --walls: var(--sign); --canvas: var(--cream) }
.walls { fill: var(--walls) }
.awning { stroke: color-mix(in oklab, var(--walls) 80%, black); stroke-width: 800 }
.stripes { stroke: var(--canvas); stroke-dasharray: 400 }
.shop text {
  fill: #ddd6c8;
  font: 700 800px var(--font-heading);
  text-anchor: middle;
  dominant-baseline: central;
}
.open text { fill: var(--cream) }
.doorway { fill: #ffd873 }
.mat { fill: #ffe9a8; stroke: #e5a82e; stroke-width: 80 }
.welcome { fill: none; stroke: #b97a0c; stroke-width: 130; stroke-linecap: round; stroke-linejoin: round }
.taken .mat { fill: #d8c9ab; stroke: #c4b699 }
.taken .welcome { display: none }

.island { fill: #d8c9ab; stroke: #c4b699; stroke-width: 70 }
.tub { fill: #56402f; stroke: #c06b43; stroke-width: 150 }
.leaves { fill: #3f8a4f }
.crown { fill: #5fae5e }
.blossom-0 { fill: #ffc6da }
.blossom-1 { fill: var(--cream) }
