.dots { stroke: #d9c9a6; stroke-width: 130; stroke-linecap: round; }
