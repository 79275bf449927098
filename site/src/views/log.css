.day { display: inline-grid }
.day b { font-weight: 500 }
.reason { color: var(--muted-foreground); white-space: normal; overflow-wrap: anywhere }

.rate { display: inline-block; min-width: 3.6rem; font-weight: 600; color: var(--version) }
.struck, .struck .rate { color: var(--muted-foreground); font-weight: normal; text-decoration: line-through }

.buttons { display: inline-flex; gap: 0.25rem }
