@import "stet/look";

@palette { color: #17845a; gray: warm }

:root {
  --font-heading: "Iowan Old Style", "Palatino Linotype", Palatino, Georgia, serif;
  --radius: 10px;
  --paper: light-dark(#faf5ea, #12100c);
  --ink: #272b36;
  --cream: #fffaf0;
  --gold: #f0a91c;
  --alarm: #f0443a;
}

html, body { background: var(--paper) }
h2, h3 { font-family: var(--font-heading) }

/* Each of the player's walkers has one color, on the street and beside it. */
.tint-0 { --tint: #ff7452 }
.tint-1 { --tint: #4cb8ff }
.tint-2 { --tint: #ffcb3d }
.tint-crowd { --tint: #d9d5cc }
