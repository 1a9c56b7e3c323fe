.shop-name {
  font-size: 13px;
  font-weight: 600;
  fill: light-dark(#5f4a33, #d9c5ac);
  stroke: var(--land);
  stroke-width: 4;
  stroke-linejoin: round;
  paint-order: stroke;
  text-anchor: middle;
  pointer-events: none;
}
