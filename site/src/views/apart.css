.apart { position: absolute; inset: 0; width: 100%; height: 100%; background: var(--darkroom); user-select: none; }

text { fill: #fff; font-size: 14px; text-anchor: middle; }

.exhibit { cursor: pointer; outline: none; }
.exhibit:focus-visible rect { stroke: #fff; stroke-width: 2; }
.exhibit rect { fill: #fff0; }
.exhibit:hover rect { fill: #fff1; }
.exhibit.selected rect { fill: #fff2; }

@media (prefers-reduced-motion: no-preference) {
  .apart { animation: darken 0.4s; }
  .moved { animation: lift 0.9s 0.25s cubic-bezier(0.6, 0, 0.2, 1) backwards; }
  .caption { animation: appear 0.3s 1s backwards; }
}

@keyframes darken { from { background: transparent; } }
@keyframes lift { from { transform: translate(var(--left), var(--top)) scale(var(--fit)); } }
@keyframes appear { from { opacity: 0; } }
