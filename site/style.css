@import "stet/look";
@import "./phones.css";

@palette { color: #f0c05a; gray: warm }

:root {
  --font-heading: "Iowan Old Style", "Palatino Linotype", Palatino, Georgia, "Liberation Serif", serif;
  --radius: 10px;

  /* These are map_width and map_height in src/paint/pen.stet. */
  --map-shape: 940 / 700;
}

/* The page is always a dark wood, whatever the device prefers. */
html, body { background: #16211a }

:root:has(.dark), .dark {
  --secondary: #2f4134;
  --accent: #2f4134;
  --background: #16211a;
  --foreground: #f4ecd8;
  --card: #202e24;
  --popover: #202e24;
  --muted: #2a3a2e;
  --muted-foreground: #aebb9f;
  --border: #37493a;
  --gold: #ffd466;
  --sky: #b4dfff;
}

/* The page is as wide as lets the whole map fit the window's height, with the panel beside it. */
main {
  --panel-width: 340px;
  --panel-gap: 16px;
  --page-margin: 20px;

  /* The masthead and the clock take 96px above the map, and the rest is left clear below it. */
  --height-around-map: 130px;
  --map-width: max(620px, (100dvh - var(--height-around-map)) * var(--map-shape));

  max-width: calc(var(--map-width) + var(--panel-gap) + var(--panel-width) + 2 * var(--page-margin));
  margin: 0 auto;
  padding: 0 var(--page-margin) 16px;
}

@media (max-width: 600px) {
  main { padding-inline: 4px }
}

h1, h2, h3 { font-family: var(--font-heading); letter-spacing: 0 }

.map { display: block; width: 100%; aspect-ratio: var(--map-shape) }
