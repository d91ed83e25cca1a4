.switches { display: grid; grid-template-columns: 1fr auto; gap: 0.75rem; }
label { align-content: center; }
.segmented { display: grid; grid-template-columns: 1fr 1fr; }
button[aria-pressed="true"] { color: var(--gold); box-shadow: inset 0 0 0 1.5px var(--gold); }
