.welcome {
  display: grid;
  grid-template-columns: minmax(0, 32rem) minmax(0, 23rem);
  gap: 2rem 5rem;
  place-content: center;
  align-items: center;
  min-height: 100dvh;
  padding: 2rem 1.25rem;
  background: radial-gradient(60rem 40rem at 15% 10%, var(--tint), transparent);
}

.pitch { display: grid; gap: 1.75rem }
.pitch h1 { margin: 0; font-size: clamp(1.75rem, 4vw, 2.6rem); line-height: 1.15 }
.pitch ul { display: grid; gap: 1.1rem; margin: 0; padding: 0; list-style: none }
.pitch li { display: flex; gap: 0.9rem; color: var(--muted-foreground) }
.pitch li :global(svg) { flex: none; width: 1.4rem; height: 1.4rem; color: var(--primary-text) }
.pitch strong { display: block; color: var(--foreground) }

.sign-in-again { width: 26rem; border: 0; background: none; box-shadow: none }
.sign-in-again[open] { display: grid; gap: 1rem }
.sign-in-again > .row { order: -1 }
.sign-in-again::backdrop { background: var(--background) }

@media (max-width: 52rem) {
  .welcome { grid-template-columns: minmax(0, 28rem) }
}
