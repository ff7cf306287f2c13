.log { display: flex; flex: 1; flex-direction: column; gap: 0.25rem }
h3 { margin: 0; font-size: 1.05rem }
.nothing { margin: 0; color: var(--muted-foreground) }
label { color: var(--muted-foreground); font-size: 0.8125rem; font-weight: 400 }

ol { margin: 0; padding: 0; list-style: none }
/* Whether the list scrolls by itself depends on the window's shape, so app.css sets these. */
ol { flex: var(--list-flex); max-height: max-content; min-height: var(--list-min-height); overflow-y: var(--list-overflow) }
li { margin: 0 0 1px }

button {
  display: flex;
  align-items: baseline;
  justify-content: start;
  gap: 0.4rem;
  width: 100%;
  padding: 0.25rem 0.3rem;
  border-radius: 6px;
  font-size: 0.8125rem;
  text-align: start;
}
button:hover { background: var(--border) }
.current { background: color-mix(in oklab, var(--gold) 24%, transparent) }
.to-come { color: var(--muted-foreground) }
.when { flex: none; width: 2.4rem; font-variant-numeric: tabular-nums; text-align: end }
