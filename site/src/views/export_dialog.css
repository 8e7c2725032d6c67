.files { display: grid; grid-template-columns: repeat(auto-fit, minmax(13rem, 1fr)); gap: 1rem; }
.files button { width: 100%; }
.files p { margin: 0.4rem 0 0; color: var(--muted-foreground); }

.preview { --code-max-height: 16rem; min-width: 0; }

/* The buttons stay under the pointer while what's below them comes and goes. */
.export { margin-top: min(8dvh, 5rem); max-height: calc(100dvh - min(8dvh, 5rem) - 1rem); }

.progress { overflow-wrap: anywhere; }
.progress progress { width: 100%; }

/* This floats, so that the picture doesn't move under someone who's outlining. */
.exports { position: fixed; z-index: 1; inset: auto auto 1rem 1rem; width: min(22rem, 100% - 2rem); pointer-events: none; }
