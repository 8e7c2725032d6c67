@import "stet/look";

@palette { color: #0d7a74 }

:root { --spacing: 3.5px; --darkroom: #171c22; --guess: #f59e0b; }

/* This takes the files that are dropped, so it has to fill the window. */
.window { min-height: 100dvh; }

/* The picture is as large as it can be while it and its hint fit in the window. */
.app { max-width: max(64rem, (100dvh - 12rem) * 1.6 + 26rem); margin-inline: auto; padding: 0 1.25rem 2rem; }

.top { row-gap: 0.5rem; padding-block: 0.6rem; border-bottom: 1px solid var(--border); }
.top h1 { display: flex; align-items: center; gap: 0.5rem; margin-inline-end: 0.75rem; font-size: 1.15rem; }
.top h1 svg { color: var(--primary-text); }
.actions { margin-inline-start: auto; }

h2 { font-size: 1.05rem; }
h3 { font-size: 0.9rem; }

.panel button[aria-pressed="true"] { border-color: var(--primary); background: var(--primary); color: var(--primary-foreground); }

dialog.roomy { width: 60rem; max-width: calc(100vw - 1.5rem); }

main {
  display: grid;
  grid-template: "easel side" auto "inventory side" 1fr / minmax(0, 1fr) 22rem;
  gap: 0.75rem 1.25rem;
  align-items: start;
  padding-top: 0.75rem;
}

.easel { grid-area: easel; display: grid; grid-template-columns: minmax(0, 1fr); gap: 0.6rem; }
.inventory { grid-area: inventory; --gap: 0.5rem; }
aside { grid-area: side; display: grid; grid-template-columns: minmax(0, 1fr); gap: 0.75rem; }
.panel { padding: 0.9rem 1rem; }

@media (width >= 60rem) {
  aside { position: sticky; top: 0.75rem; max-height: calc(100dvh - 5rem); overflow-y: auto; }
}

@media (width < 60rem) {
  .app { padding-inline: 0.75rem; }
  main { grid-template: "easel" "side" "inventory" / minmax(0, 1fr); }
}
