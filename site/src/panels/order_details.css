.choice { border: 1px solid var(--rule); border-radius: 0.6rem; background: var(--tile); }
.choice:hover { border-color: var(--van); }
.choice.chosen { border-color: var(--van); box-shadow: 0 0 0 1px var(--van); }

/* She can't scroll while she holds an order, so the van that it's over comes first. */
:global(.dragging) .choice.chosen { order: -1; }

.choice > button {
  display: flex;
  align-items: center;
  gap: 0.5rem;
  width: 100%;
  padding: 0.35rem 0.55rem;
}

.terms { flex: 1; line-height: 1.3; }
.proposal { display: grid; gap: 0.6rem; padding: 0.55rem; border-top: 1px dashed var(--rule); }

.addresses { display: flex; align-items: center; justify-content: space-between; gap: 0.5rem; }
.recount { display: grid; grid-template-columns: minmax(0, 1fr) auto auto; gap: 0.4rem; }
.recount button { align-self: end; }
.recount p { grid-column: 1 / -1; font-size: 0.8rem; }
