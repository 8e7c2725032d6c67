.covered { fill: hsl(var(--hue) 80% 35% / 0.5); }
.edge { fill: none; stroke: hsl(var(--hue) 95% 68%); stroke-width: 1.5; stroke-linejoin: round; vector-effect: non-scaling-stroke; }
