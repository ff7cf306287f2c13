.outcome {
  display: grid;
  gap: 0.5rem;
  padding: 0.7rem 0.875rem;
  border: 1px solid var(--border);
  border-radius: var(--radius);
  background: var(--card);
}
.won { border-color: var(--primary); box-shadow: 0 0 0 1px var(--primary) }
h3 { margin: 0; font-size: 1.3rem }

ul { margin: 0; padding: 0; list-style: none }
li { margin: 0 }
.fates { display: grid; gap: 0.15rem }
.miss { font-size: inherit; text-align: start; white-space: normal }

.stranded { padding-left: 0.6rem; border-left: 3px solid var(--alarm) }
.stranded strong { color: light-dark(#b92319, #ff9188) }
.stranded ul { display: flex; flex-wrap: wrap; gap: 0.15rem 0.6rem }

.stars { display: grid; grid-template-columns: repeat(3, 1fr) }
.stars li { display: grid; justify-items: center; align-content: start; color: var(--muted-foreground); font-size: 0.75rem; text-align: center }
.stars :global(svg) { width: 2rem; height: 2rem; stroke-width: 1.25 }
.stars .earned { color: var(--foreground) }
.earned :global(svg) { fill: var(--gold); stroke: #b97a0c }

.finale { margin: 0; color: var(--primary-text); font-weight: 600; text-align: center }

@media (prefers-reduced-motion: no-preference) {
  .earned :global(svg) { animation: pop 0.45s backwards }
  .earned:nth-child(2) :global(svg) { animation-delay: 0.15s }
  .earned:nth-child(3) :global(svg) { animation-delay: 0.3s }
}

@keyframes pop {
  from { scale: 0; rotate: -70deg }
  70% { scale: 1.25 }
}
