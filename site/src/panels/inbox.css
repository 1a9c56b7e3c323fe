.inbox { grid-area: orders; border-right: 1px solid var(--rule); outline: none; }
.assistant { font-size: 0.85rem; }
.empty { padding: 2rem 1rem; }

.order {
  border: 1px solid var(--rule);
  border-radius: 0.6rem;
  background: var(--tile);
  animation: arrive 1.2s ease-out;
}

.order.selected { border-color: var(--highlight); box-shadow: 0 0 0 2px var(--highlight); }

.summary {
  display: grid;
  grid-template-columns: 1fr;
  gap: 0.15rem;
  width: 100%;
  padding: 0.45rem 0.6rem;
  cursor: grab;
  user-select: none;
}

.heading { display: flex; align-items: center; gap: 0.45rem; }
.heading b { font-size: 1rem; }
.window { margin-left: auto; font-weight: 600; }

.suggestion {
  display: flex;
  align-items: center;
  gap: 0.45rem;
  padding: 0.4rem 0.6rem;
  border-top: 1px dashed var(--rule);
}

.terms { flex: 1; line-height: 1.25; }

@keyframes arrive {
  from { background: color-mix(in srgb, var(--highlight) 45%, var(--tile)); }
}

/* On a phone the orders go in a row, so that they and the vans are in view together. */
@media (width < 62rem) {
  .tiles { grid-auto-columns: 16rem; grid-auto-flow: column; padding: 2px; overflow-x: auto; }
  .empty { padding: 0.5rem; }
}
