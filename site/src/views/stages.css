aside {
  display: grid;
  grid-template: auto minmax(0, 1fr) / minmax(0, 1fr);
  border-left: 1px solid var(--border);
}

/* The tabs are drawn as numbered stops along a line. */
.pipeline { display: flex; gap: 0; padding: 0.75rem 0.5rem 0; counter-reset: stage }

.pipeline :global([role=tab]) {
  flex: 1;
  flex-direction: column;
  gap: 0.25rem;
  height: auto;
  margin: 0;
  padding: 0 0 0.5rem;
  font-size: 0.8125rem;
  background: linear-gradient(var(--border) 0 0) 0 0.75rem / 100% 2px no-repeat;
}

.pipeline :global([role=tab])::before {
  counter-increment: stage;
  content: counter(stage) / "";
  width: 1.625rem;
  box-sizing: border-box;
  border: 1px solid var(--input);
  border-radius: 50%;
  line-height: 1.5rem;
  background: var(--background);
}

.pipeline :global([aria-selected=true])::before {
  border-color: var(--primary-text);
  background: var(--primary-text);
  color: var(--background);
}

.panel {
  --code-min-height: 11rem;
  --code-max-height: 11rem;
  display: flex;
  flex-direction: column;
  gap: 1rem;
  margin: 0;
  padding: 1.25rem;
  overflow: auto;
  overflow-wrap: anywhere;
}

.panel > :global(*) { flex: none; margin: 0 }
h2 { font: 700 1.5rem/1.2 var(--font-heading) }
.panel > .next { margin-top: auto; align-self: end }

@media (width < 60rem) {
  aside { border-left: 0; border-top: 1px solid var(--border) }
}
