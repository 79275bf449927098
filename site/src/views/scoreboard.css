.scores { display: grid; grid-template-columns: 1fr 1fr 23rem; gap: 1.25rem; margin-bottom: 0 }
.card { display: block; min-width: 0; padding-block: 0.9rem }

dt { display: flex; min-height: 1.35rem; align-items: center; gap: 0.5rem; font-weight: 600; color: var(--foreground); overflow-wrap: anywhere }
dd { margin: 0; color: var(--muted-foreground) }
dd.figure { font: 700 1.9rem / 1.35 var(--font-heading); font-variant-numeric: lining-nums; color: var(--version, var(--foreground)) }

@media (max-width: 58rem) {
  .scores { grid-template-columns: 1fr 1fr; gap: 0.75rem }
  .card:last-child { grid-column: 1 / -1 }
}
