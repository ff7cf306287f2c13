path { fill: none; stroke-linecap: round }
.casing { stroke: var(--cream); stroke-width: 200 }
.measure { stroke: #cf2c22; stroke-width: 100 }

rect { fill: #cf2c22; stroke: var(--cream); stroke-width: 50 }
text { fill: white; font: 700 720px var(--font-sans); text-anchor: middle; dominant-baseline: central }
