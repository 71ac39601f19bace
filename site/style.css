@import "stet/look";

@palette { color: #f7c04a }

/* A studio is always dark. Each file's own styles are in the .css file beside it. */
:root {
  --night: #170b22;
  --panel: #261436;
  --line: #46295e;
  --gold: #f7c04a;
  --cream: #fff3d6;
  --haze: #c3aed6;
  --mint: #5fe0c8;
  --rose: #ff8f8f;

  --background: var(--night);
  --card: var(--panel);
  --popover: var(--panel);
  --border: var(--line);
  --muted: var(--panel);
  --secondary: var(--line);
  --accent: var(--line);
  --input: #8f74a8;
  --foreground: var(--cream);
  --muted-foreground: var(--haze);
  --radius: 12px;
  --font-heading: Rockwell, "Roboto Slab", Georgia, "DejaVu Serif", serif;

  /* On a narrow screen the set is drawn this much taller, so that the doors stay easy to see. */
  --stretch: 1;
}

@media (max-width: 640px) {
  :root { --stretch: 1.7; }
}

/* A phone on its side has to fit the stage and the button into very little height. */
@media (max-height: 480px) and (min-width: 641px) {
  :root { --stretch: 0.66; }
}

body {
  min-height: 100dvh;
  background: radial-gradient(90rem 36rem at 50% 0, #34174d, transparent) no-repeat var(--night);
}

/* The page is no wider than lets the stage and its controls fit the window's height. */
.studio {
  display: grid;
  grid-template-columns: minmax(0, 1fr);
  gap: 0.8rem;
  max-width: clamp(62rem, (100dvh - 23rem) * 2.73, 84rem);
  margin-inline: auto;
  padding: 0.7rem 1rem 1rem;
  background: none;
}

/* A question's heading keeps the margin that Stet's look gives it, which the line below counts on. */
h1, h2:where(:not([role="alertdialog"] *)), h3, hgroup p { margin: 0; }
h1 { color: var(--gold); font-size: 1.6rem; font-style: italic; font-weight: 800; }
h2 { font-size: 1.2rem; }

/* The stage and all that's drawn under it are one picture, which keeps its colors in high contrast. */
.proscenium { overflow: hidden; border-radius: var(--radius); forced-color-adjust: none; }
.panel {
  padding: 0.9rem 1rem;
  border: 1px solid var(--line);
  border-radius: var(--radius);
  background: var(--panel);
}

button.large { min-height: 2.7rem; padding-inline: 1.3rem; font-size: 1.05rem; font-weight: 700; }

/* Twelve columns that line up with the doors on the stage. */
.door-columns {
  display: grid;
  grid-template-columns: repeat(12, minmax(0, 1fr));
  padding-inline: 5%;
}

@media (max-width: 640px) {
  .studio { padding-inline: 0.5rem; }
}

@media (max-height: 639px) {
  .studio { gap: 0.3rem; padding-top: 0.3rem; }
}
