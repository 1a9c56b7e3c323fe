.top-bar {
  grid-area: bar;
  display: flex;
  flex-wrap: wrap;
  align-items: center;
  gap: 0.5rem 1.75rem;
  padding: 0.5rem 1rem;
  background: #14272c;
  color: #f3efe6;
}

hgroup, hgroup p { margin: 0; gap: 0; }
hgroup p, dt { color: #a9bcbf; font-size: 0.75rem; line-height: 1.2; }
h1 { display: flex; align-items: center; gap: 0.4rem; margin: 0; font-size: 1.05rem; }

.clock { display: flex; align-items: center; gap: 0.6rem; }
[role="timer"] { min-width: 5ch; font-size: 1.7rem; font-weight: 700; text-align: right; }

.play {
  min-width: 5.75rem;
  border-color: transparent;
  background: var(--highlight);
  color: var(--on-highlight);
}

.wrapped { max-width: 18rem; white-space: normal; }

.figures { display: flex; gap: 1.25rem; margin: 0 auto; }
.figures div { min-width: 3rem; }
dd { margin: 0; font-size: 1.2rem; font-weight: 700; line-height: 1.2; }
.at-risk dd { color: var(--highlight); }
.missed dd { color: #ff9087; }

@media (width < 62rem) {
  .top-bar { justify-content: space-between; gap: 0.3rem 0.8rem; padding-inline: 0.8rem; }
  .clock, .figures { order: 1; }
  .clock { flex: 1 1 20rem; }
  [role="timer"] { margin-right: auto; text-align: left; }
  .figures { flex: 1 1 100%; justify-content: space-between; gap: 0.5rem; }
  .figures div { display: flex; align-items: baseline; gap: 0.3rem; }
}
