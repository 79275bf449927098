.chart {
  --grid: color-mix(in srgb, var(--foreground) 4%, transparent);
  --label-strip: 2.1rem;
  container-type: inline-size;
  position: relative;
  flex: 1;
  min-height: 17rem;
  margin-bottom: calc(var(--label-strip) + 1.4rem);
  font-size: 0.8rem;
  color: var(--muted-foreground);
  background:
    linear-gradient(var(--grid) 1px, transparent 0) 0 0 / 16px 16px,
    linear-gradient(90deg, var(--grid) 1px, transparent 0) 0 0 / 16px 16px;
  print-color-adjust: exact;
}

/* This has to outrank the rule by which a card takes away its children's top margins. */
:global(.card) > .chart { margin-top: var(--label-strip) }

.chart > *, .zone span, .week span, .even span { position: absolute }

.zone { left: 0; right: 0; color: var(--version); background: color-mix(in srgb, var(--version) 12%, transparent) }
.upper { top: 0; border-bottom: 2px solid }
.lower { bottom: 0; border-top: 2px solid }

/* The path can go anywhere in the chart, so each zone runs on past its edge, and is labeled there. */
.zone::before { content: ""; position: absolute; width: 100%; height: var(--label-strip); background: inherit }
.upper::before { bottom: 100% }
.lower::before { top: 100% }
.zone span { left: 0.6rem; line-height: 1.1rem; white-space: nowrap }
.upper span { bottom: calc(100% + 0.6rem) }
.lower span { top: calc(100% + 0.6rem) }
.zone b { margin-right: 0.25rem; font-size: 0.9rem }

/* A sample of the line shows that the odds are the line's, and not the edge's. */
.zone span::before { content: ""; display: inline-block; width: 1.1rem; margin-right: 0.4rem; border-top: 2px solid; vertical-align: middle }

.even { left: 0; right: 0; border-top: 1px dashed var(--input) }
.even span { right: 0.4rem; top: 0 }

.week { top: 0; bottom: 0; left: 0; container-type: inline-size; border-right: 1px dotted var(--input) }
.week span { right: 0.4rem; top: 0.1rem; font-style: italic; white-space: nowrap }

@container (max-width: 4.5rem) {
  .week span { right: auto; left: calc(100% + 0.4rem) }
}

svg { inset: 0; width: 100%; height: 100%; overflow: visible }

polyline {
  fill: none;
  stroke: var(--foreground);
  stroke-width: 2.25;
  stroke-linejoin: round;
  stroke-linecap: round;
  vector-effect: non-scaling-stroke;
}

/* The dot itself is larger than what's drawn, to be easy to point at. */
.dot { display: grid; place-items: center; width: 26px; height: 26px; translate: -50% -50% }

.dot::before, i {
  content: "";
  box-sizing: border-box;
  width: var(--size, 8px);
  height: var(--size, 8px);
  border-radius: 50%;
  background: var(--foreground);
}

.crowded .dot { --size: 3px }
.chart .dot:is(.latest, .lopsided, .excluded, .above, .below, :hover), i { --size: 12px }
.latest::before { box-shadow: 0 0 0 5px color-mix(in srgb, var(--foreground) 14%, transparent) }
.lopsided::before, i.lopsided { border-radius: 2px; rotate: 45deg; background: var(--warning-mark) }
.excluded::before, i.excluded { border: 2px solid var(--input); background: var(--card) }
.dot.above::before { border-radius: 0; rotate: none; clip-path: polygon(50% 0, 100% 100%, 0 100%) }
.dot.below::before { border-radius: 0; rotate: none; clip-path: polygon(0 0, 100% 0, 50% 100%) }

.date { top: calc(100% + var(--label-strip) + 0.3rem); translate: -50% 0; white-space: nowrap }

@container (max-width: 28rem) {
  .date:nth-child(even of .date) { display: none }
}

.legend { display: flex; gap: 1rem; margin: 0; font-size: 0.85rem; color: var(--muted-foreground) }
.legend span { display: flex; align-items: center; gap: 0.4rem }
