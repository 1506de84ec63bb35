@import "stet/look";

/* The build works out the page's colors from this one. A view's own styles are beside it in src/. */
@palette { color: #5b4b9e }

:root {
  --font-size: 15px;
  --font-heading: "Iowan Old Style", Charter, "Bitstream Charter", Georgia, serif;
  --radius: 10px;
  --tint: color-mix(in oklab, var(--primary) 10%, var(--background));
}

.brand { display: flex; gap: 0.5rem; align-items: center; font-weight: 600; text-decoration: none }
.brand svg { color: var(--primary-text) }
.signed-out { visibility: hidden }
