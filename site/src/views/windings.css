.winding { fill: var(--gold); }
.winding.backward { fill: #6fe3ff; }

text {
  font-size: 110px;
  font-weight: 700;
  text-anchor: middle;
  stroke: #100f1c;
  stroke-width: 40;
  paint-order: stroke;
}

@media (max-width: 36rem) {
  text { font-size: 180px; }
}
