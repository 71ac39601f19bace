.paint-0 { --paint: #c8407a; }
.paint-1 { --paint: #17877f; }
.paint-2 { --paint: #d4532f; }
.paint-3 { --paint: #4a5fc9; }

.inside { fill: #140a1d; }
.winner .inside { fill: #fff0b8; }
.paint { fill: var(--paint); }
.lit .paint { fill: color-mix(in oklab, var(--paint), #fff3c4 30%); }
.inset { fill: #000; opacity: 0.17; }
.knob { fill: var(--gold); }

.frame { fill: none; stroke: #d9a441; stroke-width: 5; }
.open .frame { stroke: #5d4468; }
.held .frame { stroke: var(--mint); }
.lit .frame { stroke: #fff; stroke-width: 7; }
.winner .frame { stroke: var(--gold); stroke-width: 8; }

.leaf { transform-origin: -35px 0; transition: scale 450ms ease-in-out; }
.open .leaf { scale: 0.1 1; }

text { text-anchor: middle; font-weight: 800; }
.door-number { fill: var(--cream); font-family: var(--font-heading); font-size: 32px; }
.open .door-number { fill: #8d759b; }
.winner .door-number { fill: #8a5200; }
.tag path { fill: var(--mint); }
.tag text { fill: #06302a; font-size: 16px; }

/* These keep their shapes when the set is stretched. */
.contents { scale: min(var(--stretch), 1) min(1 / var(--stretch), 1); }
.door-number { scale: calc(0.4 + 0.6 * var(--stretch)) calc(0.6 + 0.4 / var(--stretch)); }
.tag { scale: var(--stretch) 1; }

.coat { fill: #d9d0c7; }
.face { fill: #fbf6ee; }
.ears { fill: #b9aa9c; }
.legs, .horns, .features, .handles { fill: none; stroke-linecap: round; stroke-linejoin: round; }
.legs { stroke: #b9aa9c; stroke-width: 7; }
.horns { stroke: #c79553; stroke-width: 5; }
.features { stroke: #34222b; stroke-width: 2.6; }
.goat-head { transform-origin: 0 -40px; rotate: -7deg; }
.paint-1 .goat-head, .paint-3 .goat-head { rotate: 8deg; }

.cup { fill: #f0a818; stroke: #a86500; stroke-width: 2; }
.handles { stroke: #c9820a; stroke-width: 4; }
.plinth { fill: #5a2d12; }
.star { fill: #fff8dc; }
