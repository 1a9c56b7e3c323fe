.plan {
  grid-area: plan;
  position: relative;
  container-type: size;
  overflow: hidden;
  background: var(--land);
  user-select: none;
}

.plan :global(.zoomable-frame) { background: none; border: 0; border-radius: 0; }

/* The whole town fits the frame, whichever way that's tighter. */
.layers { position: relative; width: min(100cqw, 100cqh / 0.7); }
.live { position: absolute; inset: 0; width: 100%; overflow: visible; will-change: opacity; }
