.name {
  font-size: calc(16 * var(--unit));
  font-weight: 550;
  text-anchor: middle;
  dominant-baseline: central;
  fill: var(--ink);
  pointer-events: none;
}

.name.tiny {
  font-size: calc(14 * var(--unit));
  font-style: italic;
  paint-order: stroke;
  stroke: var(--background);
  stroke-width: calc(3 * var(--unit));
  stroke-linejoin: round;
}

.locator {
  fill: transparent;
  stroke: var(--ink);
  stroke-width: calc(1.2 * var(--unit));
}

.faint { stroke-opacity: 0.3 }
