/* Lines and names are divided by the zoom, so that they keep their size on the screen. */
.map {
  --unit: calc(1px / var(--zoom));
  display: block;
  width: 100%;
  height: 100%;
  user-select: none;
}

.district {
  fill-rule: evenodd;
  stroke: var(--ink);
  stroke-width: var(--unit);
  stroke-linejoin: round;
}

@media (width < 40rem) {
  .map { --unit: calc(1.6px / var(--zoom)) }
}

.choosing .district, .choosing :global(.locator) { cursor: pointer }
.choosing .district:hover { fill-opacity: 0.75 }
.district.chosen { fill: light-dark(#ffb92e, #9a6a00) }

/* Names step up to uncover the dots that mark their positions. */
.exporting :global(.name:not(.tiny)) { translate: 0 calc(-14 * var(--unit)) }
