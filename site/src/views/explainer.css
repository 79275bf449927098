hgroup { flex: 1 1 30rem }
hgroup p { max-width: 48rem }

figure { display: grid; gap: 0.5rem; margin: 0 }
figcaption { color: var(--muted-foreground) }
figure > *, figcaption > * { margin: 0 }
figcaption h2 { color: var(--foreground) }
.fooled { font: 700 1.9rem var(--font-heading); font-variant-numeric: lining-nums; color: var(--destructive) }
.axis { display: flex; justify-content: space-between; font-size: 0.8rem; color: var(--muted-foreground) }

svg { width: 100%; border-radius: 4px }
rect { fill: var(--version); opacity: 0.15 }
text { fill: var(--version); font-size: 16px; font-weight: 600; text-anchor: end }
polyline { fill: none; stroke: var(--foreground); opacity: 0.1; stroke-linejoin: round }
polyline.false { stroke: var(--destructive); opacity: 0.55; stroke-width: 1.25 }
circle { fill: var(--destructive); stroke: var(--card) }

@media (prefers-reduced-motion: no-preference) {
  .paths { animation: unfold 2s linear }
}

@keyframes unfold {
  from { clip-path: inset(0 100% 0 0) view-box }
  to { clip-path: inset(0) view-box }
}

.principles { display: grid; grid-template-columns: repeat(auto-fit, minmax(min(24rem, 100%), 1fr)); gap: 1.5rem 2.5rem; margin-top: 2rem }
.principles p { margin: 0.4rem 0 0; line-height: 1.6; color: var(--muted-foreground) }
