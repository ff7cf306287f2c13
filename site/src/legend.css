ul { display: grid; gap: 0.3rem; margin: 0; padding: 0; list-style: none }
li { display: flex; align-items: center; gap: 0.6rem; margin: 0; color: var(--muted-foreground); font-size: 0.8125rem }
svg { flex: none; width: 2.5rem }

path { fill: none; stroke: var(--tint); stroke-width: 3.5; stroke-linecap: round }
circle { fill: var(--tint); stroke: var(--ink) }
.dashes { stroke-dasharray: 4 6.5 }
.thread { stroke: #8d96a8; stroke-width: 1 }
.beads { stroke: #8d96a8; stroke-width: 5; stroke-dasharray: 0 16 }
