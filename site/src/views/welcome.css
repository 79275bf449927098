.hero { display: grid; grid-template-columns: 5fr 6fr; gap: 2rem 3.5rem; align-items: center; padding-block: 1.5rem 2rem }

.pitch { display: grid; gap: 1.25rem; justify-items: start }
.pitch > * { margin: 0 }
.pitch h1 { font-size: clamp(2rem, 4.2vw, 3.2rem); line-height: 1.08 }
.pitch p { font-size: 1.15rem; line-height: 1.55; color: var(--muted-foreground) }
.pitch .row > * { min-height: 2.8rem; padding-inline: 1.2rem; font-size: 1.05rem }

figure { display: flex; flex-direction: column; gap: 0.9rem; min-height: 26rem; margin: 0; box-shadow: 0 18px 40px -24px rgb(0 0 0 / 0.3) }
figure > :global(*) { margin-top: 0 }
figcaption { display: grid }
figcaption b { font: 700 1.15rem var(--font-heading); color: var(--foreground) }

.routine { display: grid; grid-template-columns: repeat(3, 1fr); gap: 1.5rem 3rem; padding: 2rem 0 0; border-top: 1px solid var(--border); list-style: none }
.routine li { margin: 0 }
.routine :global(svg) { width: 1.5rem; height: 1.5rem; color: var(--primary-text) }
.routine h2 { margin: 0.4rem 0 0.25rem }
.routine p { margin: 0; color: var(--muted-foreground) }

.hint { margin: 0 }

@media (max-width: 58rem) {
  .hero, .routine { grid-template-columns: minmax(0, 1fr) }
  .hero { padding-top: 0 }
}
