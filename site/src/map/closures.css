.block { cursor: pointer; }
.block path { stroke: transparent; stroke-width: 20; }
.block:hover path { stroke: color-mix(in srgb, var(--highlight) 55%, transparent); }
.block.selected path { stroke: var(--highlight); }
.block.closed path { stroke: color-mix(in srgb, var(--alarm) 45%, transparent); }

.barrier circle { fill: var(--alarm); stroke: #fff; stroke-width: 2; }
.barrier rect { fill: #fff; }
.selected .barrier circle { stroke: var(--highlight); stroke-width: 5; }
