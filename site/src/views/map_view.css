/* Lines and names are divided by the zoom, so that they keep their size on the screen. */
.map {
  --unit: calc(1px / var(--zoom));
  display: block;
  width: 100%;
  height: 100%;
  user-select: none;
}

.district {
  fill-rule: evenodd;
  stroke: var(--ink);
  stroke-width: var(--unit);
  stroke-linejoin: round;
}

.name {
  font-size: calc(16 * var(--unit));
  font-weight: 550;
  text-anchor: middle;
  dominant-baseline: central;
  fill: var(--ink);
  pointer-events: none;
}

.name.tiny {
  font-size: calc(14 * var(--unit));
  font-style: italic;
  paint-order: stroke;
  stroke: var(--background);
  stroke-width: calc(3 * var(--unit));
  stroke-linejoin: round;
}

.locator {
  fill: transparent;
  stroke: var(--ink);
  stroke-width: calc(1.2 * var(--unit));
}

@media (width < 40rem) {
  .map { --unit: calc(1.6px / var(--zoom)) }
}

.choosing :is(.district, .locator) { cursor: pointer }
.choosing .district:hover { fill-opacity: 0.65 }
.district.chosen { fill: light-dark(#ee9a7c, #a8442a) }
.locator.chosen { stroke: var(--primary-text); stroke-width: calc(3 * var(--unit)) }

/* Names step up to uncover the dots that mark their positions. */
.exporting .name:not(.tiny) { translate: 0 calc(-14 * var(--unit)) }
