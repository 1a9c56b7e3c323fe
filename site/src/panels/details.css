.details { grid-area: details; border-left: 1px solid var(--rule); outline: none; }
