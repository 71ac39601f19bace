@import "stet/look";
@import "./layouts.css";

@palette { color: #f7c04a }

/* A studio is always dark. Each file's own styles are in the .css file beside it, and how a round
   fits the window is in layouts.css. */
:root {
  --night: #170b22;
  --panel: #261436;
  --line: #46295e;
  --gold: #f7c04a;
  --cream: #fff3d6;
  --haze: #c3aed6;
  --mint: #5fe0c8;
  --rose: #ff8f8f;

  --background: var(--night);
  --card: var(--panel);
  --popover: var(--panel);
  --border: var(--line);
  --muted: var(--panel);
  --secondary: var(--line);
  --accent: var(--line);
  --input: #8f74a8;
  --foreground: var(--cream);
  --muted-foreground: var(--haze);
  --radius: 12px;
  --font-heading: Rockwell, "Roboto Slab", Georgia, "DejaVu Serif", serif;
}

body {
  min-height: 100dvh;
  background: radial-gradient(90rem 36rem at 50% 0, #34174d, transparent) no-repeat var(--night);
}

/* The page is no wider than lets the stage and its controls fit the window's height. */
.studio {
  display: grid;
  grid-template-columns: minmax(0, 1fr);
  gap: var(--page-gap);
  max-width: clamp(62rem, (100dvh - var(--top-bar-room) - 20.25rem) * 2.73, 84rem);
  margin-inline: auto;
  padding: var(--page-top) var(--page-side) 1rem;
  background: none;
}

/* A question's heading keeps the margin that Stet's look gives it, which the line below counts on. */
h1, h2:where(:not([role="alertdialog"] *)), h3, hgroup p { margin: 0; }
h1 { color: var(--gold); font-size: 1.6rem; font-style: italic; font-weight: 800; }
h2 { font-size: 1.2rem; }

/* The stage and all that's drawn under it are one picture, which keeps its colors in high contrast. */
.proscenium { overflow: hidden; border-radius: var(--radius); forced-color-adjust: none; }
.panel {
  padding: 0.9rem 1rem;
  border: 1px solid var(--line);
  border-radius: var(--radius);
  background: var(--panel);
}

button.large { min-height: 2.7rem; padding-inline: 1.3rem; font-size: 1.05rem; font-weight: 700; }

/* Twelve columns that line up with the doors on the stage. */
.door-columns {
  display: grid;
  grid-template-columns: repeat(12, minmax(0, 1fr));
  padding-inline: 5%;
}
