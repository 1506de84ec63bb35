.transcript { display: grid; gap: 1rem; margin: 0; padding: 0; list-style: none }
li { display: grid; grid-template-columns: 2rem minmax(0, 1fr); gap: 0.75rem }
p { max-width: none; margin: 0; overflow-wrap: anywhere }

.marker { display: grid; place-items: center; width: 2rem; height: 2rem }
.nameless { border-radius: 50%; background: var(--muted); color: var(--muted-foreground) }

.bubble {
  display: grid;
  gap: 0.3rem;
  padding: 0.8rem 1rem;
  border: 1px solid var(--border);
  border-radius: 4px var(--radius) var(--radius);
  background: var(--card);
}

.from-desk { border-color: transparent; background: var(--tint) }
.byline { display: flex; gap: 1rem; justify-content: space-between; align-items: baseline }
.byline small { color: var(--muted-foreground); white-space: nowrap }

.step { padding-inline-end: 1rem; color: var(--muted-foreground) }
.step .marker { height: 1.5em }

.known { display: grid; gap: 0.5rem; margin: 0 }
.known > div { display: grid; grid-template-columns: auto minmax(0, 1fr); gap: 0.5rem 1rem; align-items: baseline }
.known dt { color: var(--foreground); font: inherit }
.known dd { grid-column: 2; margin: 0; text-align: end; overflow-wrap: anywhere }

@media (max-width: 40rem) {
  .step .byline { flex-direction: column; gap: 0 }
}
