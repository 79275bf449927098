.verdict {
  --tone: var(--foreground);
  display: grid;
  grid-template-columns: minmax(0, 1fr) 20.4rem;
  gap: 1rem 3.85rem;
  align-items: center;
  border-color: color-mix(in srgb, var(--tone) 35%, var(--card));
  background: color-mix(in srgb, var(--tone) 7%, var(--card));
}

.verdict:is([data-verdict=first_week], [data-verdict=keep_going]) { border-color: var(--border); background: var(--card) }
.verdict[data-verdict=check_split] { --tone: var(--warning) }
.verdict[data-verdict=switch_to_b] { --tone: var(--version-b) }
.verdict[data-verdict=keep_a] { --tone: var(--version-a) }

.advice { display: grid; margin: 0; gap: 0.75rem; justify-items: start }
h2 { margin: 0 0 0.25rem; font-size: 1.75rem; line-height: 1.15; color: var(--tone) }
p { margin: 0; overflow-wrap: anywhere }
.range { font-weight: 600 }
.range.missing { font-weight: normal; color: var(--muted-foreground) }

.gates { display: grid; gap: 0.5rem; margin: 0; padding: 0; list-style: none }
.gates li { display: flex; align-items: center; gap: 0.5rem; margin: 0; color: var(--muted-foreground) }
.gates b { font-weight: 600; white-space: nowrap; color: var(--foreground) }
.gates [data-mark=met] :global(svg) { color: var(--success) }
.gates [data-mark=broken] { color: var(--warning) }
.figure { margin-inline-start: auto; text-align: end; font-variant-numeric: tabular-nums }

@media (max-width: 58rem) {
  .verdict { grid-template-columns: minmax(0, 1fr) }
  .gates { padding-top: 0.9rem; border-top: 1px solid var(--border) }
}
