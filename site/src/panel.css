.actions { display: flex; gap: 0.375rem }
.actions > button { height: 2.75rem }
.main { flex: 1; font-size: 1rem; font-weight: 600 }
