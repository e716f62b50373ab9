@import "stet/look";

@palette { color: #e8a04c; gray: warm }

:root {
  --font-heading: "Iowan Old Style", "Palatino Linotype", Palatino, Georgia, serif;
  --gold: #f5c15d;
}

/* The picture is as large as the window's height allows, with the panel beside it. */
main {
  display: grid;
  grid-template-columns: minmax(0, max(26rem, (100dvh - 10.5rem) * 1.5)) 17rem;
  gap: 0.75rem 1.5rem;
  place-content: center;
  min-height: 100dvh;
  padding: 0.75rem 1.25rem;
  background: radial-gradient(120% 90% at 35% 20%, #33201b, #190f0e);
}

main > header {
  grid-column: 1 / -1;
  display: flex;
  flex-wrap: wrap;
  align-items: center;
  gap: 0.5rem 1.5rem;
}

h1 {
  margin: 0 auto 0 0;
  color: #f7dcb8;
  font: 400 1.5rem var(--font-heading);
  letter-spacing: 0.14em;
  text-transform: uppercase;
}

canvas {
  display: block;
  width: 100%;
  height: auto;
  aspect-ratio: 3 / 2;
  border-radius: 0.6rem;
  box-shadow: 0 0.5rem 2rem #0008;
  touch-action: manipulation;
  -webkit-tap-highlight-color: transparent;
}

@media (max-width: 46rem), (orientation: portrait) {
  main { grid-template-columns: minmax(0, 1fr); align-content: start; padding: 0.5rem; }
  main > header { column-gap: 0.5rem; }
  h1 { font-size: 1.05rem; }
}
