.name { display: inline-block; max-width: 100%; font-weight: 600; overflow-wrap: anywhere; }

.name::before {
  content: "";
  display: inline-block;
  width: 0.7em;
  height: 0.7em;
  margin-inline-end: 0.35em;
  border-radius: 0.2em;
  background: hsl(var(--hue) 85% 60%);
}
