.report { --gap: 0.7rem; }
.totals { margin-inline-start: 0.5rem; }
p, ul { margin: 0; }
ul { padding-inline-start: 1.1rem; }

.score {
  display: grid;
  place-content: center;
  width: 5.2rem;
  height: 5.2rem;
  border-radius: 50%;
  background:
    radial-gradient(closest-side, var(--card) 82%, transparent 84%),
    conic-gradient(var(--primary) var(--score), var(--border) 0);
  font-size: 1.7rem;
  line-height: 1;
  text-align: center;
}

.score small { font-size: 0.7rem; font-weight: 400; }

.truth {
  fill: none;
  stroke: #fff;
  stroke-width: 3;
  stroke-dasharray: 0 6;
  stroke-linecap: round;
  vector-effect: non-scaling-stroke;
  pointer-events: none;
}

.missed { fill: #ff2d2d40; stroke: #ff5252; stroke-dasharray: none; stroke-linejoin: round; }
