.pin { cursor: pointer; }
.pin.faded { opacity: 0.3; }

text { fill: #20242b; font-size: 14px; font-weight: 700; text-anchor: middle; }
.pickup { fill: #fff; stroke: var(--van); stroke-width: 2.5; }
.drop_off { fill: var(--van); stroke: #fff; stroke-width: 1.5; }
.drop_off + text { fill: #fff; }

.van-none rect { fill: var(--highlight); stroke: #6b4e00; stroke-width: 1.5; }

.overdue rect {
  fill: var(--alarm);
  stroke: color-mix(in srgb, var(--alarm) 35%, transparent);
  stroke-width: 12;
}

.featured rect { stroke: var(--highlight); stroke-width: 10; paint-order: stroke; }
