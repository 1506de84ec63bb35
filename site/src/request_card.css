.request { border-color: var(--primary); box-shadow: 0 0 0 4px var(--tint) }

.before-and-after {
  display: grid;
  grid-template-columns: repeat(auto-fit, minmax(min(15rem, 100%), 1fr));
  gap: 0.75rem;
}

.before-and-after > div { padding: 0.9rem 1rem; border-radius: var(--radius); background: var(--muted) }

/* A check's two answers go side by side, under the crowd that they divide. */
.of-check { grid-template-columns: repeat(2, minmax(0, 1fr)) }
.of-check > div:first-child { grid-column: 1 / -1 }

@media (max-width: 40rem) {
  .of-check { grid-template-columns: minmax(0, 1fr) }
}

h3 {
  margin-bottom: 0.25rem;
  color: var(--muted-foreground);
  font: 600 0.75rem var(--font-sans);
  letter-spacing: 0.05em;
  text-transform: uppercase;
}
