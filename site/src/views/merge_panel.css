.merge, .by-property { display: flex; flex-direction: row; align-items: end; gap: 0.5rem }
form label { flex: 1; min-width: 0 }
form button { align-self: end }

h3 { margin: 0 }

/* A property can make thousands of merges, which would bury the table. */
.merges { max-height: 17rem; overflow: auto }
.merges button { flex: none }

.districts { font-size: 0.8125rem }
.districts :global(td), .districts :global(th) { padding: 0.25rem 0.4rem }
.districts :global(tbody tr:has(:checked)) { --row-background: var(--muted) }
