.merge { display: flex; flex-direction: row; align-items: end; gap: 0.5rem }
.merge label { flex: 1; min-width: 0 }
.merge button { align-self: end }

.districts { font-size: 0.8125rem }
.districts :global(td), .districts :global(th) { padding: 0.25rem 0.4rem }
.districts :global(tbody tr:has(:checked)) { --row-background: var(--muted) }
