.coat-0 { --coat: #8fa39a }
.coat-1 { --coat: #a596b3 }
.coat-2 { --coat: #b39c86 }
.coat-3 { --coat: #8c9db5 }
.coat-4 { --coat: #b59197 }
.party { --coat: var(--tint) }

.shadow { fill: rgb(20 22 30 / 0.2) }
.shoe { fill: var(--ink) }
.coat { fill: var(--coat); stroke: var(--ink); stroke-width: 50 }
.hat { fill: var(--tint); stroke: var(--ink); stroke-width: 50 }
.party .coat, .party .hat { stroke-width: 75 }

text {
  fill: var(--ink);
  font: 700 440px var(--font-sans);
  text-anchor: middle;
  dominant-baseline: central;
}
.party text { font-size: 520px }
