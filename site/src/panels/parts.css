.verdict { display: block; font-size: 0.76rem; line-height: 1.25; }

/* A pickup is a square and a drop-off is a circle, here and on the plan and the timeline. */
.journey { display: grid; line-height: 1.35; }
.from::before, .to::before {
  content: "";
  display: inline-block;
  width: 0.6rem;
  height: 0.6rem;
  margin-right: 0.4rem;
  border: 2px solid var(--muted-foreground);
  border-radius: 2px;
}
.to::before { border-radius: 50%; background: var(--muted-foreground); }

header { display: flex; align-items: center; justify-content: space-between; }

.visit { display: flex; flex: 1; align-items: baseline; gap: 0.5rem; line-height: 1.2; }
.visit time { min-width: 4.6ch; font-weight: 700; text-align: right; }
.errand { flex: 1; font-size: 0.82rem; }
.errand small { display: block; margin-left: 1rem; color: var(--muted-foreground); font-size: 0.72rem; }

.shift { padding: 0.1rem 0.35rem; border-radius: 1rem; background: var(--rule); font-size: 0.72rem; font-weight: 700; }
.shift.new { background: var(--highlight); color: #241a00; }
