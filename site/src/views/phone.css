.phone {
  padding: 0.5rem 0 1rem;
  border: 5px solid #4a4640;
  border-radius: 1.5rem;
  background: white;
  color: #666;
  font-size: 0.75rem;
  text-align: center;
}

svg { display: block; overflow: visible; max-width: 100%; margin: 0.5rem auto 0 }
path { fill-rule: evenodd; stroke: var(--ink); stroke-linejoin: round }

.locator { fill: none; stroke: var(--ink) }

/* This is the SVG's font, and not the page's, so that names take the same room in both. */
.name { font-family: sans-serif; text-anchor: middle; fill: var(--ink) }
