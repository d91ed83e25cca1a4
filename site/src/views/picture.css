svg {
  display: block;
  width: 100%;
  height: auto;
  border-radius: 50%;
  touch-action: none;
  user-select: none;
  cursor: crosshair;
  stroke-linecap: round;
  stroke-linejoin: round;
}

svg:focus { outline: none; }
svg:focus-visible .rim { stroke: var(--gold); }
.rim { stroke: #35324d; stroke-width: 24; }

.marks { fill: #cfe3f5; fill-opacity: 0.5; }
.lit-mark { fill: #7df9ff40; stroke: #7df9ff; stroke-width: 24; }

.bands { isolation: isolate; transition: opacity 200ms; }
.dimmed { opacity: 0.45; }

.pen { fill: none; stroke: #cfe3f5; stroke-width: 26; }
.way-home { stroke-dasharray: 1 70; opacity: 0.7; }

.in-reach { fill: none; stroke: #ffffffc0; stroke-width: 34; }
.grasp { fill: white; }

svg.reshaping { cursor: default; }
svg.on-peg, svg.on-band { cursor: grab; }
.peg { stroke: #0a091299; stroke-width: 14; paint-order: stroke; }
.cursor { fill: none; stroke: white; stroke-width: 20; }
.lit { fill: #ffe9bd26; stroke: #ffe9bd80; stroke-width: 8; }

/* Where dyes overlap they add up, as colored lights do. */
.fill { mix-blend-mode: screen; }
