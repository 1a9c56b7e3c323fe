.timeline {
  grid-area: timeline;
  padding-bottom: 0.3rem;
  border-top: 1px solid var(--rule);
  overflow-x: auto;
}

.lane { display: flex; min-width: 48rem; height: var(--lane-height); }
.lane:not(.axis) { border-top: 1px solid color-mix(in srgb, var(--rule) 55%, transparent); }
.lane.featured { background: color-mix(in srgb, var(--van) 13%, transparent); }
.axis { height: 1.4rem; color: var(--muted-foreground); font-size: 0.72rem; }

.label {
  display: flex;
  flex: none;
  align-items: center;
  justify-content: start;
  gap: 0.4rem;
  width: 9.6rem;
  min-height: 0;
  padding: 0 0.8rem;
}

.label b { width: 2.4rem; font-size: 0.85rem; }
.hold { display: flex; gap: 1px; }
.hold i { width: 6px; height: 11px; border-radius: 1px; background: var(--rule); }
.hold .full { background: var(--van); }

.track { position: relative; flex: 1; border-left: 2px solid var(--foreground); overflow-x: clip; }
.track > * { position: absolute; top: 50%; translate: 0 -50%; transition: left 0.2s, width 0.2s; }
.axis .track { mask-image: linear-gradient(to left, transparent 1rem, #000 4rem); }
.mark { padding-left: 0.25rem; border-left: 1px solid var(--muted-foreground); line-height: 1; }
.idle { left: 0.6rem; color: var(--muted-foreground); font-size: 0.78rem; }
.idle.broken { color: var(--late); font-weight: 600; }

/* A leg is thicker the more crates it carries. */
.leg { height: calc(2px + var(--load) * 1.25px); background: var(--van); opacity: 0.6; }
.wait { border-top: 2px dotted var(--van); }

/* A drop-off's window shows while it's selected, or under the pointer. */
.promise { height: 100%; background: var(--highlight); opacity: 0; pointer-events: none; }
.stop:is(:hover, .featured) + .promise { opacity: 0.3; }

.stop, .ghost-stop { height: 1.1rem; border-radius: 3px; }
.ghost-stop { border: 1px dashed var(--muted-foreground); }

.stop {
  z-index: 1;
  display: grid;
  place-content: center;
  border: 1.5px solid var(--van);
  background: var(--tile);
  font-size: 0.7rem;
  font-weight: 700;
  cursor: pointer;
}

.stop.drop_off { border-radius: 1rem; background: var(--van); color: #fff; }
.stop.overdue { border-color: var(--alarm); background: var(--alarm); }
.stop.featured { box-shadow: 0 0 0 2.5px var(--highlight); }

.stop :global(.lock-mark) {
  position: absolute;
  left: calc(100% - 0.3rem);
  bottom: -0.3rem;
  padding: 1px;
  border-radius: 50%;
  background: var(--tile);
  color: var(--foreground);
}

.stop sup {
  position: absolute;
  top: -0.8rem;
  left: 50%;
  translate: -50%;
  padding: 1px 3px;
  border-radius: 3px;
  background: var(--foreground);
  color: var(--background);
  font-size: 0.65rem;
  line-height: 1;
}

@media (prefers-reduced-motion: reduce) {
  .track > * { transition: none; }
}
