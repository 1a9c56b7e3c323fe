.closure { flex-wrap: wrap; justify-content: start; height: auto; row-gap: 0; }
.stranded { display: flex; align-items: center; justify-content: start; gap: 0.5rem; }
.steps { display: grid; gap: 0.5rem; margin: 0; padding-left: 1.2rem; line-height: 1.35; }

.legend {
  display: grid;
  grid-template-columns: auto auto;
  gap: 0.3rem;
  margin: 0.4rem 0 0;
  padding: 0;
}

.legend li { display: flex; align-items: center; gap: 0.4rem; }
.legend li::before { content: ""; width: 0.9rem; height: 0.9rem; border-radius: 3px; }
.legend .unassigned::before { background: var(--highlight); }
.legend .pickup::before { border: 2px solid; }
.legend .drop-off::before { border-radius: 50%; background: currentColor; }
.legend .overdue::before { border-radius: 50%; background: var(--alarm); }
