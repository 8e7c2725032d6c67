.second-look { --gap: 0.5rem; outline: none; }

ul { display: grid; gap: 0.2rem; margin: 0; padding: 0; list-style: none; }
li { display: flex; flex-wrap: wrap; gap: 0.3rem; margin: 0; padding: 0.3rem 0; padding-inline-start: 0.6rem; border-inline-start: 3px solid var(--guess); }
li:hover, li:focus-within { background: color-mix(in srgb, var(--guess) 12%, transparent); }
li.duplicate { border-color: var(--destructive); }
li p { width: 100%; margin: 0; }
li button { height: auto; max-width: 100%; white-space: normal; overflow-wrap: anywhere; }
