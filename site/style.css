@import "stet/look";

@palette { color: #f7c04a }

/* A studio is always dark. Each file's own styles are in the .css file beside it. */
:root {
  --night: #170b22;
  --panel: #261436;
  --line: #46295e;
  --gold: #f7c04a;
  --cream: #fff3d6;
  --haze: #c3aed6;
  --mint: #5fe0c8;
  --rose: #ff8f8f;

  --background: var(--night);
  --card: var(--panel);
  --popover: var(--panel);
  --border: var(--line);
  --muted: var(--panel);
  --foreground: var(--cream);
  --muted-foreground: var(--haze);
  --radius: 12px;
  --font-heading: Rockwell, "Roboto Slab", Georgia, "DejaVu Serif", serif;

  /* On a narrow screen the set is drawn this much taller, so that the doors stay easy to see. */
  --stretch: 1;
}

@media (max-width: 640px) {
  :root { --stretch: 1.7; }
}

body {
  background: radial-gradient(90rem 36rem at 50% 0, #34174d, transparent) no-repeat var(--night);
}
