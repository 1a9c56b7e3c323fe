.verdict { display: block; font-size: 0.76rem; line-height: 1.25; }

/* A pickup is a square and a drop-off is a circle, here and on the plan and the timeline. */
.journey { display: grid; line-height: 1.35; }
.from::before, .to::before {
  content: "";
  display: inline-block;
  width: 0.6rem;
  height: 0.6rem;
  margin-right: 0.4rem;
  border: 2px solid var(--muted-foreground);
  border-radius: 2px;
}
.to::before { border-radius: 50%; background: var(--muted-foreground); }

header { display: flex; align-items: center; justify-content: space-between; }

.visit {
  display: grid;
  flex: 1;
  grid-template: "time errand" auto "shift errand" 0.9rem / 2.5rem 1fr;
  column-gap: 0.5rem;
  line-height: 1.2;
}

.visit time { grid-area: time; font-weight: 700; text-align: right; }
.errand { grid-area: errand; font-size: 0.82rem; }

.errand small {
  display: block;
  margin-left: 1rem;
  color: var(--muted-foreground);
  font-size: 0.72rem;
}

.shift {
  grid-area: shift;
  justify-self: end;
  padding: 0 0.25rem;
  border-radius: 3px;
  background: var(--foreground);
  color: var(--background);
  font-size: 0.7rem;
  font-weight: 700;
}

.shift.new { background: var(--highlight); color: var(--on-highlight); }

.lock-mark { display: inline-flex; margin-left: 0.2rem; vertical-align: -0.1rem; }
.lock-mark :global(svg) { width: 0.8rem; height: 0.8rem; stroke-width: 2.75; }
