path { vector-effect: non-scaling-stroke; fill-rule: evenodd; stroke-linejoin: round; }

.casing { fill: none; stroke: #111c; stroke-width: 4; }
.casing.dashed { stroke-width: 2.75; stroke-dasharray: 5 4; }
.whole { fill: none; stroke: hsl(var(--hue) 95% 68%); stroke-width: 1.5; stroke-dasharray: 5 4; }
.visible { fill: hsl(var(--hue) 95% 60% / 0.1); stroke: hsl(var(--hue) 95% 68%); stroke-width: 2.25; }
.selected .whole { stroke-width: 2.5; }
.selected .visible { fill: #fff2; cursor: move; stroke-width: 3; }
.hidden-part { opacity: 0.55; cursor: move; }

.solid .visible { fill: hsl(var(--hue) 70% 56%); stroke: none; }
.solid .casing, .solid:not(.selected) .whole { stroke: none; }

.box { fill: none; stroke: #fff; stroke-width: 1.25; }
.whole-box { stroke-dasharray: 3 4; }

.guess { fill: var(--guess); fill-opacity: 0.15; stroke: var(--guess); stroke-width: 3.5; pointer-events: none; }
