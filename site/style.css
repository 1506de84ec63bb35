@import "stet/look";

/* The build works out the page's colors from this one. A view's own styles are beside it in src/. */
@palette { color: #5b4b9e }

:root {
  --font-size: 15px;
  --font-heading: "Iowan Old Style", Charter, "Bitstream Charter", Georgia, serif;
  --radius: 10px;
  --tint: color-mix(in oklab, var(--primary) 10%, var(--background));
}

.brand { display: flex; gap: 0.5rem; align-items: center; font-weight: 600; text-decoration: none }
.alert { max-width: none }
.signed-out { visibility: hidden }

/* A hidden form's refusal moves to the notices, and could show that someone has asked a question. */
.sign-in-again #notices { display: none }

/* Two fields side by side, and two parts of a screen that stack on a phone. */
.pair, .halves { display: grid; grid-template-columns: repeat(2, minmax(0, 1fr)); align-items: start }
.pair { gap: 1rem }
.halves { gap: 2rem 3rem }

/* A conversation or a form, with cards beside it. */
.with-aside { display: grid; grid-template-columns: minmax(0, 1fr) 21rem; gap: 2rem 2.5rem; align-items: start }
.with-aside > div { display: grid; grid-template-columns: minmax(0, 1fr); gap: 1.5rem }

.back { display: inline-flex; gap: 0.35rem; align-items: center; margin-bottom: 0.5rem; text-decoration: none }
.prose { white-space: pre-wrap; overflow-wrap: anywhere }
h1 { overflow-wrap: anywhere }
textarea.tall { min-height: 11rem }

@media (max-width: 52rem) {
  .halves, .with-aside { grid-template-columns: minmax(0, 1fr) }
}
