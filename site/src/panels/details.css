.details { grid-area: details; border-left: 1px solid var(--rule); outline: none; }

/* On a phone it rises from the bottom, and leaves the plan in view. */
@media (width < 62rem) {
  .details { border-top: 1px solid var(--rule); border-left: 0; }

  .details.raised {
    position: sticky;
    bottom: 0;
    z-index: 5;
    max-height: 46dvh;
    border-radius: 0.9rem 0.9rem 0 0;
    background: var(--panel);
    box-shadow: 0 -4px 20px #0003;
  }
}
