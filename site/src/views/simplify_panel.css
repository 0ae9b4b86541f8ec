.finding { display: grid; gap: 0.6rem; padding: 1rem }
.finding > * { margin: 0 }
.finding strong { display: block; font: 700 1.875rem/1.2 var(--font-heading) }
