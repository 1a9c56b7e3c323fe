.effects { display: grid; gap: 0.25rem; line-height: 1.3; }
.effects b { font-size: 1.15rem; }
.line { flex: 1; }

/* The lists may be long, so the buttons stay in view at the foot of the panel. */
footer {
  position: sticky;
  bottom: -0.8rem;
  display: flex;
  gap: 0.5rem;
  margin: auto -0.8rem -0.8rem;
  padding: 0.6rem 0.8rem;
  border-top: 1px solid var(--rule);
  background: var(--panel);
}

footer > :first-child { flex: 1; }
