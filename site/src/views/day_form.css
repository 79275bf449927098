form { gap: 0.9rem }

.tally { display: grid; grid-template-columns: 1fr 1fr; gap: 0.3rem 0.75rem }
.tally label { gap: 0.15rem; font-size: 0.85rem; color: var(--muted-foreground) }
.tally input { min-width: 0; font-size: max(1rem, 16px); font-variant-numeric: tabular-nums; color: var(--foreground) }
.tally p { grid-column: 1 / -1; display: flex; align-items: center; gap: 0.5rem; min-width: 0; margin: 0 }
.tally span { flex: 1; overflow: hidden; text-overflow: ellipsis; white-space: nowrap; font-weight: 600 }
.tally small { font-variant-numeric: tabular-nums; color: var(--version) }
