.magnifier { pointer-events: none; stroke-linecap: round; stroke-linejoin: round }
.glass { scale: calc(1 / var(--zoom)) }

.backing { fill: var(--water); filter: drop-shadow(0 4px 8px rgb(0 0 0 / 0.35)) }
.rim { fill: none; stroke: var(--ink); stroke-width: 3.5 }

.after { fill-rule: evenodd; stroke: var(--ink); stroke-width: 2 }
.before { fill: none; stroke: var(--primary-text); stroke-width: 1.6 }
.spot { fill: var(--primary-text) }
line { stroke: var(--primary-text); stroke-width: 1.5; stroke-dasharray: 1 3 }

rect { fill: var(--ink) }
text { fill: var(--background); font-size: 15px; font-weight: 650; text-anchor: middle; dominant-baseline: central }

@media (width < 40rem) {
  .glass { scale: calc(1.4 / var(--zoom)) }
}
