@import "stet/look";

/* The build works out the page's colors from this one. A view's own styles are beside it in src/. */
@palette { color: #5b4b9e }

:root {
  --font-size: 15px;
  --font-heading: "Iowan Old Style", Charter, "Bitstream Charter", Georgia, serif;
  --radius: 10px;
  --tint: color-mix(in oklab, var(--primary) 10%, var(--background));
}

.brand { display: flex; gap: 0.5rem; align-items: center; font-weight: 600; text-decoration: none }
.brand svg { color: var(--primary-text) }
.signed-out { visibility: hidden }

/* Two fields side by side, and two parts of a screen that stack on a phone. */
.pair, .halves { display: grid; grid-template-columns: repeat(2, minmax(0, 1fr)); align-items: start }
.pair { gap: 1rem }
.halves { gap: 2rem 3rem }

@media (max-width: 52rem) {
  .halves { grid-template-columns: minmax(0, 1fr) }
}
