p { margin: 0; overflow-wrap: anywhere }

.doubt { display: inline-flex; align-items: center; gap: 0.25rem; white-space: normal; color: var(--warning) }
