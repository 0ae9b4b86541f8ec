.savings {
  display: flex;
  flex-wrap: wrap;
  gap: 0.75rem 2.5rem;
  padding: 0.75rem 1.5rem;
  border-top: 1px solid var(--border);
}

.slider { flex: 1 1 18rem; display: grid }
.slider p { margin: 0 }
.slider input { width: 100%; height: 1.25rem; min-height: 0; margin: 0 }
.slider small { display: flex; justify-content: space-between; color: var(--muted-foreground) }

/* There's a bar above each position of the slider's thumb, as high as the points that it keeps. */
.bars { display: flex; align-items: end; gap: 2px; height: 2rem; margin: 0.25rem 5px 0 }
.bars span { flex: 1; min-height: 2px; background: color-mix(in srgb, var(--ink) 20%, transparent) }
.bars .chosen { background: var(--primary-text) }

dl { display: flex; gap: 1rem; margin: 0 }
dl div { width: 7.5rem }
dt, dd { margin: 0; font-size: 0.8125rem; color: var(--muted-foreground) }

dt + dd {
  font: 700 1.875rem/1.2 var(--font-heading);
  color: var(--foreground);
  white-space: nowrap;
}

.saved { font-weight: 650; color: var(--primary-text) }
