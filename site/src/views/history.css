.name { display: inline-grid; max-width: 24rem; white-space: normal; overflow-wrap: anywhere }
.name a { font-weight: 600 }
.name small { overflow: hidden; white-space: nowrap; text-overflow: ellipsis; color: var(--muted-foreground) }

.ending { display: inline-flex; flex-wrap: wrap; align-items: center; gap: 0.25rem 0.6rem }

.against { display: inline-grid }
.ends { white-space: nowrap; color: var(--muted-foreground) }

.outcome {
  --tone: var(--muted-foreground);
  padding: 0.2rem 0.6rem;
  border-radius: 1rem;
  font-weight: 600;
  white-space: nowrap;
  color: var(--tone);
  background: color-mix(in srgb, var(--tone) 11%, transparent);
}

.outcome[data-verdict=switch_to_b] { --tone: var(--version-b) }
.outcome[data-verdict=keep_a] { --tone: var(--version-a) }

svg { width: 8rem; height: 2.75rem; border-radius: 4px; vertical-align: middle }
rect { fill: var(--version); opacity: 0.25 }
polyline { fill: none; stroke: var(--foreground); stroke-width: 1.5; stroke-linejoin: round; vector-effect: non-scaling-stroke }
