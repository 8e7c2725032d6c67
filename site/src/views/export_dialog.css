.files { display: grid; grid-template-columns: repeat(auto-fit, minmax(13rem, 1fr)); gap: 1rem; }
.files button { width: 100%; }
.files p { margin: 0.4rem 0 0; color: var(--muted-foreground); }

.preview { --code-max-height: 16rem; min-width: 0; }
