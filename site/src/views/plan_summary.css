.plan-summary { display: grid; grid-template-columns: repeat(auto-fit, minmax(15rem, 1fr)); gap: 1rem; margin: 0 }
.plan-summary div { border-inline-start: 3px solid var(--version); padding-inline-start: 0.75rem }
dt { font-weight: 600; color: var(--version) }
dd { margin: 0; color: var(--muted-foreground) }
