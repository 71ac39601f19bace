.ray { fill: #fff; opacity: 0.04; }
.seam { stroke: #fff; stroke-opacity: 0.05; stroke-width: 2; }
.step { fill: #b9812c; }
.rope { stroke: var(--gold); stroke-width: 7; stroke-linecap: round; }
.marquee { fill: #5a0d22; stroke: #b9812c; stroke-width: 3; }
.bulb { stroke: #ffe9a8; stroke-width: 10; stroke-linecap: round; }
.bulb.odd { stroke: #e89a3a; }
.pool { fill: #fff6d8; opacity: 0.5; }
.lamp { fill: #120819; stroke: #b9812c; stroke-width: 2; }

/* The light has to arrive almost at once, since a press counts for the door that it's going to. */
.spotlight { transition: translate 70ms ease-out; }
