@import "stet/look";

@palette { color: #c2371f; gray: warm; buttons: ink }

:root {
  --font-heading: "Iowan Old Style", Charter, "Bitstream Charter", Cambria, Georgia, serif;
  --radius: 6px;
  --ink: light-dark(#33302b, #e9e4da);
  --water: light-dark(#e6eef1, #171e23);
  --shared: light-dark(#1663b0, #7db8f5);
}

.desk {
  display: grid;
  grid-template: auto minmax(0, 1fr) / minmax(0, 1fr);
  height: 100dvh;
  min-height: 36rem;
}

.masthead {
  grid-column: 1 / -1;
  display: flex;
  flex-wrap: wrap;
  align-items: center;
  gap: 0.25rem 1rem;
  padding: 0.6rem 1.5rem;
  border-bottom: 2px solid var(--ink);
}

.masthead h1 { margin: 0; font-size: 1.5rem; font-weight: 700 }
.masthead p { flex: 1 1 16rem; margin: 0; color: var(--muted-foreground) }

main { display: grid; grid-template: minmax(0, 1fr) auto / minmax(0, 1fr) }

.light-table { position: relative; display: grid; grid-template: minmax(0, 1fr) / minmax(0, 1fr); background: var(--water) }
.light-table > p { place-self: center }
