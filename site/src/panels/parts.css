.verdict { display: block; font-size: 0.76rem; line-height: 1.25; }

/* A pickup is a square and a drop-off is a circle, here and on the plan and the timeline. */
.journey { display: grid; line-height: 1.35; }
.from::before, .to::before {
  content: "";
  display: inline-block;
  width: 0.6rem;
  height: 0.6rem;
  margin-right: 0.4rem;
  border: 2px solid var(--muted-foreground);
  border-radius: 2px;
}
.to::before { border-radius: 50%; background: var(--muted-foreground); }
