path { fill: none; stroke-linecap: round; stroke-linejoin: round; pointer-events: none }

.dots { stroke: var(--primary-text); stroke-width: calc(9 * var(--unit)) }
.moved { stroke-width: calc(3 * var(--unit)) }
.shared { stroke: var(--shared); stroke-width: calc(3 * var(--unit)) }
.original { stroke: var(--primary-text); stroke-width: calc(0.7 * var(--unit)); opacity: 0.55 }
.shrinking { stroke: var(--shared); stroke-width: calc(4.5 * var(--unit)) }
.labels { stroke-width: calc(6 * var(--unit)) }
