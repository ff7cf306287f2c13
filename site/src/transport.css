.transport { display: flex; align-items: center; gap: 0.25rem }
input { flex: 1; min-width: 0 }
.clock { width: 3.1rem; font-variant-numeric: tabular-nums; text-align: end }
