path { vector-effect: non-scaling-stroke; stroke-linejoin: round; pointer-events: none; }
circle { scale: var(--marker-scale); transform-box: fill-box; transform-origin: center; }

.casing { fill: #fff3; stroke: #000a; stroke-width: 4; }
.draft { fill: none; stroke: #fff; stroke-width: 2; }

.ring { fill: #0004; stroke: #fff; stroke-width: 1.5; pointer-events: none; }
.corner { fill: #fff; stroke: #111; stroke-width: 1.5; }
.closes { fill: #5eead4; cursor: pointer; }
.picked { fill: #5eead4; }
.middle { fill: #111; stroke: #fff; stroke-width: 1.25; }
.handle { cursor: grab; }
