.as-monty { --jacket: #3f9be0; --tie: #ff5a4d; --skin: #f6c9a4; --hair: #b5541f; }
.as-lou { --jacket: #eaa92d; --tie: #7a2fa0; --skin: #a66a43; --hair: #4a2a1c; }
.as-dex { --jacket: #ea4c5c; --tie: #25153a; --skin: #eab48b; --hair: #f7d354; }
.as-percy { --jacket: #4caa68; --tie: #f7c04a; --skin: #f4c3b0; --hair: #e6e3ea; }
.as-sal { --jacket: #a870ea; --tie: #19b89b; --skin: #d39a68; --hair: #0d0812; }
.as-stranger { --jacket: #a8967a; --tie: #b3203c; --skin: #dcb79b; --hair: #4a3a3a; }

.proportions { scale: var(--stretch) 1; }
.portrait { display: block; width: 100%; }

.shadow { fill: #000; opacity: 0.4; }
.jacket { fill: var(--jacket); }
.shirt, .white { fill: #fff; }
.tie { fill: var(--tie); }
.skin { fill: var(--skin); }
.hair { fill: var(--hair); }
.hat { fill: #14101c; stroke: #8a7fa6; stroke-width: 1; }
.pupil { fill: #1c1020; }
.grille { fill: #cfd3dc; }
.sweat { fill: #8fe0ff; }
.mouth { fill: #fff; stroke: #6b2222; stroke-width: 2; stroke-linejoin: round; }

.trouser, .shoe, .sleeve, .microphone, .ears, .brow, .spectacles, .gaze {
  fill: none;
  stroke-linecap: round;
  stroke-linejoin: round;
}
.trouser { stroke: color-mix(in oklab, var(--jacket), #000 35%); stroke-width: 15; }
.shoe { stroke: var(--cream); stroke-width: 9; }
.sleeve { stroke: color-mix(in oklab, var(--jacket), #000 14%); stroke-width: 11; }
.microphone { stroke: #1c1020; stroke-width: 4; }
.ears { stroke: var(--skin); stroke-width: 10; }
.brow { stroke: #3a2018; stroke-width: 2.5; }
.spectacles { stroke: #3a2018; stroke-width: 1.6; }
.gaze { stroke: #8fe0ff; stroke-width: 6; }

.bubble rect { fill: var(--cream); }
.bubble text { fill: #3a1d00; font-size: 21px; font-weight: 800; text-anchor: middle; }
.does-sweat .bubble rect { fill: var(--gold); }
