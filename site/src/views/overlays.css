path { fill: none; stroke-linecap: round; stroke-linejoin: round; pointer-events: none }

.dots { stroke: var(--primary-text); stroke-width: calc(9 * var(--unit)) }
.moved { stroke-width: calc(3 * var(--unit)) }
.shared { stroke: var(--shared); stroke-width: calc(3 * var(--unit)) }
