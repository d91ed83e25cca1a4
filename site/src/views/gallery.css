header { display: flex; align-items: center; justify-content: space-between; gap: 1rem; }
h2 { margin: 0; }

ul {
  display: grid;
  grid-template-columns: repeat(auto-fill, minmax(7.5rem, 1fr));
  gap: 0.5rem;
  margin: 0;
  padding: 0;
  list-style: none;
  outline: none;
}

li {
  position: relative;
  display: grid;
  place-items: center;
  margin: 0;
  aspect-ratio: 1;
  border-radius: 8px;
  background: #0a0912;
  text-align: center;
}

li:hover { background: var(--raised); }
.choice { width: 100%; padding: 0.5rem; border-radius: 8px; }
.remove { position: absolute; top: 0; right: 0; }

.miniature { display: block; width: 100%; height: auto; stroke-width: 45; stroke-linejoin: round; }
