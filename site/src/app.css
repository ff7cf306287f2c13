/* Every style that depends on the window's shape is here. layout.stet tests the shape too: it scrolls
   to the top in a landscape window, which has to cover each wide one that has the panel beside the board. */

.page {
  /* The board is as large as it can be while the whole of it stays in the window. */
  --board-size: clamp(24rem, min(100dvh - 6rem, 100vw - 26.5rem), 64rem);
  width: calc(var(--board-size) + 24.5rem);
  margin: 0 auto;
}

header { display: flex; align-items: center; gap: 0 1rem; height: 4.75rem }
h1 { margin: 0 auto 0 0; font-size: 1.75rem; white-space: nowrap }
h1 em { color: var(--primary-text); font-weight: 400 }

nav { display: flex; gap: 0.25rem }
nav button {
  display: grid;
  flex: 1;
  place-content: center;
  justify-items: center;
  gap: 0;
  width: 2.6rem;
  min-width: 0;
  height: 2.75rem;
  padding: 0;
  border-radius: var(--radius);
  font-weight: 700;
  line-height: 1.3;
}
nav button:hover { background: var(--border) }
nav button[aria-current] { background: var(--foreground); color: var(--paper) }
.rating { color: color-mix(in oklab, currentColor 22%, transparent); font-size: 0.625rem }
.won { color: var(--gold) }

main {
  display: grid;
  grid-template: "stage brief" auto "stage panel" minmax(0, 1fr) / var(--board-size) 23rem;
  gap: 0.875rem 1.5rem;
  min-height: var(--board-size);
}
/* Beside the panel, the board stays in the window however far that's scrolled. */
.stage { position: sticky; top: 0.5rem; grid-area: stage; align-self: start }
.panel { display: flex; flex-direction: column; grid-area: panel; gap: 0.75rem }
/* The replay's list takes the room that's left, and scrolls within it. log.css applies these. */
.panel { --list-flex: 1 1 0; --list-min-height: 3.5rem; --list-overflow: auto }
.brief { grid-area: brief }
.brief h2 { margin: 0; font-size: 1.6rem; line-height: 1.2 }
.brief small {
  display: block;
  color: var(--primary-text);
  font: 700 0.75rem/1.6 var(--font-sans);
  letter-spacing: 0.1em;
  text-transform: uppercase;
}
.brief p { margin: 0.375rem 0 0; color: var(--muted-foreground) }

/* In a small window, the board is above the panel. */
@media (width < 54rem) or (height < 30rem) {
  .page { width: auto; max-width: 40rem; padding: 0 0.625rem 2rem }
  header { flex-wrap: wrap; gap: 0.25rem; height: auto; padding: 0.5rem 0 }
  h1 { font-size: 1.4rem }
  nav { order: 1; width: 100%; gap: 0 }
  main { grid-template: "brief" "stage" "panel" / minmax(0, 1fr); gap: 0.75rem }
  .stage { position: static; justify-self: center; width: min(100%, 100svh - 1rem) }
  .panel { --list-flex: 0 1 auto; --list-min-height: auto; --list-overflow: visible }
  .brief h2 { font-size: 1.25rem }
  .brief small { display: none }
  .brief p { margin-top: 0.125rem; font-size: 0.875rem }

  /* If it's a sideways one, the board has its whole height, with all the rest beside it. */
  @media (orientation: landscape) and (width >= 35rem) {
    .page {
      --board-size: min(100svh - 1rem, 100vw - 20.5rem);
      display: grid;
      grid-template: "stage header" "stage brief" "stage panel" 1fr / var(--board-size) minmax(0, 23rem);
      justify-content: center;
      column-gap: 0.75rem;
      max-width: none;
      padding: 0.5rem;
    }
    header { grid-area: header; gap: 0; padding: 0 0 0.25rem }
    main { display: contents }
    .stage { position: sticky; width: 100% }
    .panel { margin-top: 0.5rem }
  }
}
