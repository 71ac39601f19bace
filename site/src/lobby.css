.lobby { display: grid; grid-template-columns: 1fr 23rem; gap: 1.5rem; }
section { display: grid; gap: 0.75rem; align-content: space-between; }
.pitch { margin: 0; font-size: 1.25rem; line-height: 1.35; }
.pitch strong { color: var(--gold); }

.cast { display: grid; grid-template-columns: repeat(6, minmax(0, 1fr)); gap: 0.5rem; }
.host-card {
  display: grid;
  gap: 0.15rem;
  justify-items: center;
  padding: 0.7rem 0.2rem;
  border: 2px solid var(--line);
  border-radius: var(--radius);
  background: var(--panel);
  text-align: center;
}
.host-card:hover { border-color: var(--haze); }
.host-card[aria-pressed="true"] { border-color: var(--gold); background: #3d2150; }
.frame {
  width: min(5rem, 85%);
  overflow: hidden;
  border-radius: 3rem 3rem 0.6rem 0.6rem;
  background: linear-gradient(#7a4a96, #4b2768);
}
.best { color: var(--haze); font-size: 0.72rem; white-space: nowrap; }
.name { font-size: 0.85rem; font-weight: 700; white-space: nowrap; }

.ways-to-play { display: grid; grid-template-columns: repeat(2, minmax(0, 1fr)); gap: 0.5rem; }
.ways-to-play button.large { padding: 0.3rem; font-size: 1rem; line-height: 1.15; white-space: normal; }

/* Narrow, as in layouts.css */
@media (width <= 900px) {
  .lobby { grid-template-columns: 1fr; }
}

/* Phone, as in layouts.css */
@media (width <= 640px) {
  .pitch { font-size: 1rem; }
  .lobby { gap: 0.8rem; }
  .cast { gap: 0.25rem; }
  .host-card { padding: 0.3rem 0; }
  .name { font-size: 0.72rem; }
  .best { font-size: 0.62rem; }
}
