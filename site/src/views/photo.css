image { pointer-events: none; }
.magnified { image-rendering: pixelated; }

.alert { margin: 0.75rem 0 0; }
.refusals { display: flex; align-items: start; gap: 0.75rem; }
.refusals ul { flex: 1; max-height: 8rem; margin: 0; padding: 0; overflow-y: auto; overflow-wrap: anywhere; list-style: none; }
