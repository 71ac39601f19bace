.evidence, .key { background: #0f0717; }

.evidence {
  position: relative;
  height: clamp(14rem, 100dvh - var(--top-bar-room) - 28.75rem, 26rem);
  cursor: row-resize;
  user-select: none;
}
svg { display: block; width: 100%; height: 100%; overflow: visible; }
path, polyline, polygon {
  fill: none;
  stroke-linecap: round;
  stroke-linejoin: round;
  vector-effect: non-scaling-stroke;
}

.rule { stroke: var(--panel); }
.ribbon { fill: #8b68b8; }
.ribbon.chosen { fill: var(--mint); }
.ribbon.prized { fill: var(--gold); }
.trail { stroke: var(--cream); stroke-opacity: 0.55; stroke-width: 1.5; }
.halo { stroke: #0f0717; stroke-width: 12; }
.pause { stroke: var(--cream); stroke-width: 8; }
.opening { stroke: var(--rose); stroke-width: 3; }
.glance { stroke: #8fe0ff; stroke-width: 2; }

.tick {
  position: absolute;
  left: 0.25rem;
  color: var(--haze);
  font-size: 0.7rem;
  translate: 0 -100%;
}
.future {
  position: absolute;
  inset-inline: 0;
  bottom: 0;
  border-top: 2px solid #fff;
  background: #0f071788;
}

.key {
  display: flex;
  flex-wrap: wrap;
  gap: 0 1rem;
  justify-content: center;
  margin: 0;
  padding: 0.45rem;
  color: var(--haze);
  font-size: 0.78rem;
}
.key span { display: flex; gap: 0.35rem; align-items: center; }
.key i { width: 0.7rem; height: 0.7rem; }
.key .prized { background: var(--gold); }
.key .chosen { background: var(--mint); }
.key .path { height: 2px; background: var(--haze); rotate: 25deg; }
.key .dot { border-radius: 50%; background: var(--cream); scale: 0.8; }
.key .look { background: #8fe0ff; clip-path: polygon(100% 50%, 0 0, 25% 50%, 0 100%); }
.key .bar { height: 3px; background: var(--rose); }

/* Phone, as in layouts.css */
@media (width <= 640px) {
  .evidence { height: 14rem; }
}
