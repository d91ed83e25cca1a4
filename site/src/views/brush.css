fieldset { display: grid; gap: 0.25rem; min-width: 0; margin: 0; padding: 0; border: 0; }

.choices { display: grid; grid-template-columns: repeat(8, minmax(0, 1fr)); gap: 4px; }

.choices button {
  display: grid;
  place-items: center;
  gap: 2px;
  min-width: 0;
  padding: 6px 0;
  border-radius: 8px;
  background: var(--well);
  color: var(--muted-foreground);
  font-size: 0.8rem;
}

.choices button:hover { color: var(--foreground); background: var(--raised); }

.choices button[aria-pressed="true"] {
  color: var(--gold);
  box-shadow: inset 0 0 0 1.5px var(--gold);
}

.repeat svg { width: 20px; stroke: currentColor; stroke-width: 16; stroke-linecap: round; }
.swatch { width: 24px; fill-opacity: 0.8; stroke: #ffffff55; }
