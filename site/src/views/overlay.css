path { vector-effect: non-scaling-stroke; fill-rule: evenodd; stroke-linejoin: round; }

.casing { fill: none; stroke: #0007; stroke-width: 3.5; }
.whole { fill: none; stroke: hsl(var(--hue) 95% 68%); stroke-width: 1.5; stroke-dasharray: 5 4; }
.visible { fill: hsl(var(--hue) 95% 60% / 0.1); stroke: hsl(var(--hue) 95% 68%); stroke-width: 1.75; }
.selected .whole { stroke-width: 2.5; }
.selected .visible { fill: #fff2; cursor: move; stroke-width: 3; }

.check { fill: var(--guess); }
.guess { opacity: 0.55; pointer-events: none; }

.tag { pointer-events: none; scale: var(--marker-scale); }
.tag rect { fill: hsl(var(--hue) 95% 74%); stroke: #0008; }
.tag text { fill: #111; font-size: 13px; font-weight: 650; text-anchor: middle; }
