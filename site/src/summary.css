.summary { display: grid; grid-template-columns: minmax(0, 1fr) 23rem; gap: 1rem; }

.total {
  display: grid;
  grid-column: 1 / -1;
  gap: 0.8rem;
  justify-items: center;
  padding-block: 1.6rem;
  background: repeating-conic-gradient(at 50% 22%, #ffffff09 0 8deg, transparent 0 16deg), radial-gradient(at 50% 20%, #5a2470, var(--panel) 70%);
  text-align: center;
}
.total h2 { font: 800 clamp(1.4rem, 5vw, 2.4rem) / 1.2 var(--font-heading); }
.total :global(.stars) { font-size: 2.4rem; }
.frame {
  width: 7rem;
  overflow: hidden;
  border: 4px solid #d9a441;
  border-radius: 4rem 4rem 0.6rem 0.6rem;
  background: #6b3d88;
}
.remarks { max-width: 36rem; margin: 0; color: var(--haze); font-size: 1rem; }
.row { justify-content: center; }
strong, .paid { color: var(--gold); font-weight: 800; }
.rounds { padding-block: 0.3rem; background: var(--night); }
.habits { display: grid; gap: 0.8rem; align-content: start; }

/* Narrow, as in layouts.css */
@media (width <= 900px) {
  .summary { grid-template-columns: minmax(0, 1fr); }
  .rounds { order: 1; }
}
