.report { width: 46rem; max-width: calc(100vw - 1.5rem); }
.report > h2 { margin-bottom: 0.9rem; font-size: 1.35rem; outline: none; }
.report > .par { margin-block: 0.9rem; }
.misses b { margin-right: 0.3rem; }

.totals { display: grid; grid-template-columns: repeat(3, 1fr); gap: 0.6rem; }
.totals div { padding: 0.6rem 0.8rem; border-radius: 0.6rem; background: var(--land); }

.totals dd {
  margin: 0;
  font-size: clamp(1.4rem, 5vw, 2.2rem);
  font-weight: 700;
  line-height: 1.15;
}

.halves {
  display: grid;
  grid-template-columns: repeat(auto-fit, minmax(min(19rem, 100%), 1fr));
  gap: 1.2rem;
}

.halves :global(td) { height: auto; padding-block: 0.3rem; }

.misses { margin: 0; padding: 0; list-style: none; }

/* Its last row in view is cut short and fades, and a line below says that there are more. */
.misses.long {
  max-height: 16rem;
  padding-bottom: 1.5rem;
  overflow-y: scroll;
  mask-image: linear-gradient(to top, transparent, #000 1.5rem);
}

.more { display: flex; align-items: center; gap: 0.3rem; margin: 0.3rem 0 0; font-weight: 600; }
.misses li { padding: 0.3rem 0; border-bottom: 1px solid var(--rule); line-height: 1.3; }
.misses small { display: block; color: var(--muted-foreground); }
