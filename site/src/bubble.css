.bubble { fill: white; filter: drop-shadow(0 50px 70px rgb(20 22 30 / 0.45)) }
.alarmed { fill: #cf2c22 }

text {
  fill: var(--ink);
  font: italic 700 600px var(--font-heading);
  text-anchor: middle;
  dominant-baseline: central;
}
.alarmed text { fill: white }
