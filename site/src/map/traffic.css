.route, .given-up {
  fill: none;
  stroke: var(--van);
  stroke-width: 3;
  stroke-linecap: round;
  stroke-linejoin: round;
  opacity: 0.7;
  pointer-events: none;
}

.route.featured { stroke-width: 7; opacity: 0.95; }
.given-up { stroke-width: 5; stroke-dasharray: 0 9; }
.faded { opacity: 0.25; }

/* The day moves a minute at a time, and this fills in the driving between. */
.van { transition: transform var(--beat) linear; cursor: pointer; }

.halo {
  color: var(--safe);
  fill: currentColor;
  fill-opacity: 0.2;
  stroke: currentColor;
  stroke-width: 2.5;
  pointer-events: none;
}

.halo.risky { color: var(--late); fill-opacity: 0.07; stroke-width: 1.5; stroke-dasharray: 4 4; }
.body { fill: var(--van); stroke: #fff; stroke-width: 2; }
.broken .body { fill: #8d8d8d; }
.hazard { fill: #fff; stroke: var(--alarm); stroke-width: 4; stroke-linejoin: round; }
.window { fill: #fffc; }
.wheel { fill: #23272e; stroke: #fff; stroke-width: 1.5; }
.crate { fill: #d9a55f; stroke: #6e4a1c; }
.van text { fill: #fff; font-size: 17px; font-weight: 700; text-anchor: middle; }

.stamp circle { fill: var(--alarm); stroke: #fff; stroke-width: 2; }
.stamp.kept circle { fill: #1c8a4a; }
.stamp path { fill: none; stroke: #fff; stroke-width: 2.5; stroke-linecap: round; }

@container (width < 32rem) {
  .van > * { scale: 1.5; }
}

@media (prefers-reduced-motion: reduce) {
  .van { transition: none; }
}
