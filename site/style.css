@import "stet/look";

@palette { color: #f0c05a; gray: warm }

:root {
  --font-heading: "Iowan Old Style", "Palatino Linotype", Palatino, Georgia, "Liberation Serif", serif;
  --radius: 10px;
}

/* The page is always a dark wood, whatever the device prefers. */
html, body { background: #16211a }

:root:has(.dark), .dark {
  --secondary: #2f4134;
  --accent: #2f4134;
  --background: #16211a;
  --foreground: #f4ecd8;
  --card: #202e24;
  --popover: #202e24;
  --muted: #2a3a2e;
  --muted-foreground: #aebb9f;
  --border: #37493a;
  --gold: #ffd466;
  --sky: #b4dfff;
}

/* The page is as wide as lets the whole map fit the window's height, with the panel beside it. */
main {
  max-width: calc(max(620px, (100dvh - 130px) * 940 / 700) + 396px);
  margin: 0 auto;
  padding: 0 20px 16px;
}

@media (max-width: 600px) {
  main { padding-inline: 4px }
}

/* A phone on its side gives the map and its clock the whole height, and has the rest beside them. */
@media (min-width: 560px) and (max-width: 1000px) and (max-height: 500px) {
  main:has(.hunting) {
    display: grid;
    grid-template: auto 1fr / max(320px, min((100dvh - 44px) * 940 / 700, 100vw - 296px)) minmax(0, 1fr);
    column-gap: 4px;
    padding: 0 4px;
  }
}

h1, h2, h3 { font-family: var(--font-heading); letter-spacing: 0 }

.map { display: block; width: 100%; aspect-ratio: 940 / 700 }
