.tag { pointer-events: none; }
rect { fill: hsl(var(--hue) 95% 74%); stroke: #0008; }
text { fill: #111; font-size: 13px; font-weight: 650; text-anchor: middle; }
