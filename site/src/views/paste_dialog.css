.paste { width: 36rem }

textarea { field-sizing: fixed; font-family: ui-monospace, monospace; tab-size: 12 }

.orders { display: flex; flex-flow: row wrap; gap: 0.25rem 1.5rem }
.orders label { margin: 0 }

.lines { max-height: 12rem; margin: 0; padding: 0; overflow-y: auto; list-style: none; font-variant-numeric: tabular-nums }
.lines:empty { display: none }
.lines li { display: flex; align-items: baseline; gap: 0.5rem; margin: 0; padding: 0.15rem 0 }
.lines small { flex: none; width: 3.5rem; color: var(--muted-foreground) }
