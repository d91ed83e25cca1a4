section { display: flex; flex: 1; flex-direction: column; min-height: 7rem; outline: none; }

header { display: flex; align-items: baseline; justify-content: space-between; }
header small { display: flex; align-items: center; gap: 0.4rem; font-size: 0.7rem; }

/* These are the colors that design/warmth.stet runs through. */
.scale {
  width: 4.5rem;
  height: 3px;
  border-radius: 2px;
  background: linear-gradient(90deg in hsl increasing hue, hsl(180 100% 66%), hsl(60 100% 66%));
}

ul { display: grid; gap: 4px; margin: 0; padding: 0; overflow-y: auto; list-style: none; }

li {
  display: flex;
  align-items: center;
  margin: 0;
  padding-right: 6px;
  border-radius: 8px;
  background: var(--well);
}

li:hover { background: var(--raised); }
li.picked { box-shadow: inset 0 0 0 1.5px var(--gold); }

.pick { display: flex; flex: 1; align-items: center; gap: 0.6rem; padding: 3px 6px; outline-offset: -2px; }
.name { white-space: nowrap; }
.measures { margin-left: auto; font-variant-numeric: tabular-nums; }
.hint { margin-top: 0.5rem; }

.thumbnail { flex: none; width: 38px; height: 38px; stroke-width: 110; }

/* A row's picture is so small that it has one strong fill, however many copies there are. */
.thumbnail :global(path) { fill: inherit; fill-opacity: 0.35; }
