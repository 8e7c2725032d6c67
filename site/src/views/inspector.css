.inspector { --gap: 0.6rem; }
.heading { --gap: 0; }

.welcome ol { display: grid; gap: 0.7rem; margin: 0; padding-inline-start: 1.3rem; }
.welcome li::marker { color: var(--primary-text); font-weight: 700; }

.figures { display: grid; grid-template-columns: 1fr 1fr; gap: 0.8rem; align-items: center; }
.figures svg { width: 100%; height: 8rem; padding: 0.6rem; overflow: visible; border-radius: var(--radius); background: var(--darkroom); }

dl { display: grid; grid-template-columns: 100%; gap: 0.2rem; margin: 0; }
dl div { display: flex; justify-content: space-between; align-items: baseline; }
dt { color: var(--muted-foreground); }
dd { margin: 0; font-variant-numeric: tabular-nums; }
.large { font-size: 1.5rem; font-weight: 650; }

.classes { display: grid; grid-template-columns: repeat(3, minmax(0, 1fr)); gap: 0.3rem; }
.classes button { height: auto; white-space: normal; overflow-wrap: anywhere; text-align: start; }
.classes .long { grid-column: 1 / -1; }

@media (hover: hover) {
  .classes button { justify-content: space-between; }
  .classes button::after { content: attr(aria-keyshortcuts) / ""; font-size: 0.8em; opacity: 0.6; }
}
