/* The list may be long, so a warning about a move stays in view at the top of the panel. */
.pinned { position: sticky; top: -0.8rem; z-index: 2; background: var(--panel); }
