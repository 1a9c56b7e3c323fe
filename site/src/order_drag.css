.dragged {
  position: fixed;
  z-index: 10;
  bottom: calc(100dvh - var(--y) + 1.4rem);
  left: clamp(0px, var(--x) + 0.9rem, 100vw - 17rem);
  display: flex;
  align-items: center;
  gap: 0.5rem;
  max-width: 17rem;
  padding: 0.4rem 0.6rem;
  border-radius: 0.6rem;
  background: var(--tile);
  box-shadow: 0 0 0 1px var(--rule), 0 6px 20px #0004;
  line-height: 1.25;
  pointer-events: none;
}
