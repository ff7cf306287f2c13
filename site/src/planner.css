.party { container-type: inline-size; display: grid; grid-template-columns: minmax(0, 1fr); gap: 0.5rem; margin: 0; padding: 0; list-style: none }

.party li {
  display: grid;
  grid-template-columns: 1fr auto auto;
  align-items: center;
  gap: 0.3rem;
  margin: 0;
  padding: 0.45rem 0.75rem 0.55rem;
  border: 1px solid var(--border);
  border-radius: var(--radius);
  background: var(--card);
}
.party .picked { border-color: var(--tint); box-shadow: 0 0 0 1.5px var(--tint) }
/* A disabled control would swallow the click that picks its walker. */
.party :disabled { pointer-events: none }
.name { display: flex; align-items: center; justify-content: start; gap: 0.4rem; font-size: 1.1rem }
.name :global(.padlock) { width: 1.1rem; height: 1.1rem }

.heading { display: flex; grid-column: 2 / -1; align-items: center; gap: 0.15rem }
.heading input { width: 3.4rem; font-variant-numeric: tabular-nums; text-align: center }

.switches { display: flex; grid-column: 1 / -1; gap: 0.6rem }
.segmented { display: flex; flex: 1; width: auto }
.segmented button { flex: 1 }
.lock { height: auto; min-height: 0; padding-block: 0 }
.lock[aria-pressed="true"] { background: var(--foreground); color: var(--paper) }

.forecast, .history, .best { margin: 0; font-size: 0.8125rem }

/* A forecast's height doesn't depend on its words, or a turn could move the buttons below it. */
.forecast { grid-column: 1 / 3; overflow: hidden; color: var(--muted-foreground); text-overflow: ellipsis; white-space: nowrap }
@container (width < 21rem) {
  .forecast { align-content: center; height: 2lh; white-space: normal }
}

.history, .best { display: flex; align-items: center }
.history span { margin-left: auto; color: var(--muted-foreground) }
.best { gap: 0.6rem }
.best span { color: var(--muted-foreground) }
.best :global(svg) { fill: var(--gold); stroke: #b97a0c }
