@import "stet/look";

@palette { color: #ffb454; gray: cool }

:root {
  --well: #161524;
  --raised: #232138;
  --secondary: var(--raised);
  --popover: var(--well);
  --gold: #ffc66e;
  --font-heading: "Iowan Old Style", "Palatino Linotype", Palatino, Georgia, serif;
}

:root, body, .studio { background: #0a0912; }

.studio {
  display: grid;
  grid-template: "title" "stage" "panel" / minmax(0, 1fr);
  gap: 1rem;
  max-width: 40rem;
  margin: auto;
  padding: 1rem 0.75rem 2rem;
}

.title { grid-area: title; display: grid; gap: 0.75rem; }
.title h1 { font-size: 1.75rem; font-weight: 500; }
.stage { grid-area: stage; }
.panel { grid-area: panel; display: flex; flex-direction: column; gap: 1.1rem; min-height: 0; }
.starts { display: flex; flex-wrap: wrap; gap: 6px; }
.starts > button { flex: 1 1 auto; }

.gallery { width: 46rem; }

/* On a phone, Undo belongs just under the board. */
.toolbar { order: -1; display: flex; justify-content: space-between; }

.panel :is(legend, h2) {
  margin: 0 0 0.4rem;
  padding: 0;
  color: var(--muted-foreground);
  font: 600 0.7rem var(--font-sans);
  letter-spacing: 0.08em;
  text-transform: uppercase;
}

.title em {
  background: linear-gradient(90deg, #c58bff, #ff6b8f, #ffc252);
  background-clip: text;
  color: transparent;
}

/* In a wide window the board takes all the height, and the controls stand beside it. */
@media (min-width: 44rem) and (min-aspect-ratio: 5/4) {
  .studio {
    grid-template: "title stage" auto "panel stage" minmax(0, 1fr) / 21rem minmax(0, calc(100dvh - 4.5rem));
    gap: 1rem clamp(1rem, 5vw, 6rem);
    justify-content: center;
    max-width: none;
    height: 100dvh;
    padding: 1rem 1.5rem;
  }

  .title { padding-top: 0.5rem; }
  .stage { align-self: center; }
  .panel { margin: -4px; padding: 4px; overflow-y: auto; }
  .toolbar { order: 0; }
}
