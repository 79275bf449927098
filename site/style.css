@import "stet/look";

@palette { color: #0f766e; gray: warm }

/* Paper and ink, with one color for each version wherever it appears. */
:root {
  --background: light-dark(#faf7f0, #181715);
  --card: light-dark(#fffefb, #211f1c);
  --version-a: light-dark(#6b4fbb, #b9a5f5);
  --version-b: light-dark(#0f766e, #5fd0c0);
  --font-heading: Charter, "Iowan Old Style", "Sitka Text", Cambria, Georgia, serif;
  --font-size: 15px;
  --radius: 10px;
}

:root:has(:modal) { overflow: hidden }

main.flow { max-width: 76rem }

h1, h2 { overflow-wrap: anywhere }
h1 { font-size: clamp(1.6rem, 4vw, 2.1rem); line-height: 1.15 }
h2 { font: 700 1.3rem var(--font-heading) }

/* A main part with a narrower one beside it. */
.with-aside {
  display: grid;
  grid-template-columns: minmax(0, 1fr) 23rem;
  gap: 1.25rem;
}

@media (max-width: 58rem) {
  .with-aside { grid-template-columns: minmax(0, 1fr) }
}

.version-a { --version: var(--version-a) }
.version-b { --version: var(--version-b) }

/* The A or the B, in a square of its color. */
.letter {
  display: inline-grid;
  place-items: center;
  flex: none;
  width: 1.35rem;
  height: 1.35rem;
  border-radius: 5px;
  font-size: 0.8rem;
  color: var(--card);
  background: var(--version);
}

/* Cards are spaced by their own gaps. */
section.card > :not(dialog) { margin-top: 0 }
main.flow > section.card { margin-top: 1.25rem }
p.alert { max-width: none }
