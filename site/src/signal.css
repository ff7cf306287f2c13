.signal { color: #ff6b5e }
.green { color: #4fe39c }

rect { fill: #1a1d25; stroke: #2f3542; stroke-width: 90 }
circle { fill: currentColor }
path { fill: none; stroke: currentColor; stroke-width: 140; stroke-linecap: round; stroke-linejoin: round }

text {
  fill: currentColor;
  font: 700 1150px var(--font-sans);
  font-variant-numeric: tabular-nums;
  text-anchor: middle;
  dominant-baseline: central;
}
