.plan {
  grid-area: plan;
  position: relative;
  container-type: size;
  overflow: hidden;
  background: var(--land);
  user-select: none;
}

.plan :global(.zoomable-frame) { background: none; border: 0; border-radius: 0; }
.plan :global(.zoomable-buttons) { inset: auto 0.3rem 0.3rem auto; }

@container (aspect-ratio > 1.35) {
  .plan :global(.zoomable-buttons) { flex-direction: column; }
}

/* The whole town fits the frame, whichever way that's tighter. */
.layers { position: relative; width: min(100cqw, 100cqh / 0.7); }
.live { position: absolute; inset: 0; width: 100%; overflow: visible; will-change: opacity; }

.notice {
  position: absolute;
  bottom: 0;
  left: 0;
  margin: 0;
  padding: 0.1rem 0.6rem;
  border-top-right-radius: 0.5rem;
  background: var(--highlight);
  color: var(--on-highlight);
  font-size: 0.75rem;
  font-weight: 600;
  pointer-events: none;
}

.notice :global(.stranding) { display: block; color: inherit; font-size: 1rem; }
