.band { fill: none; }
.band path { transition: stroke-opacity 250ms; }
.halo { stroke-width: 130; stroke-opacity: 0.06; }
.glow { stroke-width: 66; stroke-opacity: 0.15; }
.rubber { stroke-width: 22; }

/* A band doesn't glow until it's under tension. */
.slack .halo, .slack .glow { stroke-opacity: 0; }
.slack .rubber { stroke: #cfe3f5; }
