.frame { position: relative; overflow: hidden; border-radius: var(--radius); background: var(--darkroom); }

#stage { display: block; width: 100%; user-select: none; touch-action: none; outline: none; }
.frame:has(#stage:focus-visible) { outline: 2px solid var(--ring); outline-offset: 2px; }
[data-tool="outline"] #stage, [data-tool="behind"] #stage :global(*) { cursor: crosshair; }
.backdrop { transition: opacity 0.3s; }
.dimmed { opacity: 0.3; }
[data-lens="masks"] .backdrop { opacity: 0.12; }
.frame :global(.faded) { opacity: 0.15; }
