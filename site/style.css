@import "stet/look";

@palette { color: #c2371f; gray: warm; buttons: ink }

:root {
  --font-heading: "Iowan Old Style", Charter, "Bitstream Charter", Cambria, Georgia, serif;
  --radius: 6px;
  --ink: light-dark(#33302b, #e9e4da);
  --water: light-dark(#e6eef1, #171e23);
  --shared: light-dark(#1663b0, #7db8f5);
}

.desk {
  display: grid;
  grid-template: auto minmax(0, 1fr) / minmax(0, 1fr) 27rem;
  height: 100dvh;
  min-height: 36rem;
}

.masthead {
  grid-column: 1 / -1;
  display: flex;
  flex-wrap: wrap;
  align-items: center;
  gap: 0.25rem 1rem;
  padding: 0.6rem 1.5rem;
  border-bottom: 2px solid var(--ink);
}

.masthead h1 { margin: 0; font-size: 1.5rem; font-weight: 700 }
.masthead p { flex: 1 1 16rem; margin: 0; color: var(--muted-foreground) }

main { display: grid; grid-template: minmax(0, 1fr) auto / minmax(0, 1fr) }

.light-table { position: relative; display: grid; grid-template: minmax(0, 1fr) / minmax(0, 1fr); background: var(--water) }
.light-table > p { place-self: center }
.light-table > .source { position: absolute; inset: auto auto 0.5rem 1.5rem; color: var(--muted-foreground); pointer-events: none }

/* This waits before it appears, so that quick changes don't make it flicker. */
.working {
  position: absolute;
  inset: 1rem auto auto 1rem;
  padding: 0.5rem 0.75rem;
  border: 1px solid var(--border);
  border-radius: var(--radius);
  background: var(--background);
  animation: appear 150ms 250ms backwards;
}

/* A request that's waiting for an answer isn't being worked on. */
.desk:has(dialog) .working { display: none }

@keyframes appear { from { opacity: 0 } }

@media (width < 60rem) {
  .desk { display: block; height: auto }
  .masthead { padding-inline: 1rem }
  .masthead p { flex-basis: 12rem; font-size: 0.8125rem }
  .light-table { aspect-ratio: 10 / 8; width: 100%; max-height: 70dvh }
}

/* A list of figures, which doubles as the map's legend. */
.facts div { display: flex; justify-content: space-between; gap: 1rem; padding: 0.45rem 0; border-top: 1px solid var(--border) }
.facts dt { display: flex; align-items: center; gap: 0.5rem; color: inherit; font-weight: normal }
.facts dd { margin: 0; font-weight: 650; font-variant-numeric: tabular-nums; white-space: nowrap }

.key { flex: none; display: inline-block; width: 16px; height: 2px; background: var(--ink) }
.key.shared { height: 3px; background: var(--shared) }
.key.dot { width: 10px; height: 10px; margin-inline: 3px; border-radius: 50%; background: var(--primary-text) }
.key.before { background: var(--primary-text) }
.key.shrinking { background: var(--shared) }

.tint-0 { fill: light-dark(#f1e3c2, #554b35) }
.tint-1 { fill: light-dark(#d5e0c3, #3f4e38) }
.tint-2 { fill: light-dark(#f0d3c4, #5a4239) }
.tint-3 { fill: light-dark(#dcd6e6, #484259) }
.tint-4 { fill: light-dark(#faf5e6, #5c5a52) }
.tint-5 { fill: light-dark(#c6ddd5, #34504a) }
