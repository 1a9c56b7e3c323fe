@import "stet/look";

@palette { color: #1f5f6b; gray: warm }

:root {
  --font-size: 14px;
  --details-width: clamp(18.5rem, 23vw, 23rem);
  --lane-height: clamp(1.6rem, 3.4vh, 2.3rem);
  --land: light-dark(#f1ebdd, #1a2027);
  --panel: light-dark(#fbf9f4, #14181d);
  --tile: light-dark(#fff, #1e242b);
  --rule: light-dark(#e2dbcc, #2d353e);
  --highlight: #ffc53d;
  --on-highlight: #241a00;
  --alarm: #d9261c;
  --late: light-dark(#c4231a, #ff8a80);
  --safe: light-dark(#1c7340, #74d39a);
}

/* Red is kept for lateness, so no van has it. */
.van-ada { --van: #2b6be6; }
.van-bo { --van: #c9600a; }
.van-cleo { --van: #8c4de0; }
.van-dev { --van: #2a8a35; }
.van-esme { --van: #d1369a; }
.van-finn { --van: #07869c; }
.van-gus { --van: #8c7500; }
.van-hana { --van: #5b6b85; }

body { margin: 0; font-variant-numeric: tabular-nums; }

.desk {
  display: grid;
  grid-template:
    "bar      bar      bar" auto
    "orders   plan     details" minmax(0, 1fr)
    "timeline timeline details" auto
    / clamp(16rem, 20vw, 20rem) minmax(0, 1fr) var(--details-width);
  height: 100dvh;
  min-height: 38rem;
  background: var(--panel);
}

/* During a drag, nothing that the pointer passes over lights up or shows a tooltip. A clear sheet
   does that, since a van can still be found under it, and can't with `pointer-events: none`. */
.desk.dragging { cursor: grabbing; user-select: none; }
.desk.dragging::after { content: ""; position: fixed; inset: 0; z-index: 9; }

/* Toasts stay above the timeline and the plan's notice, so they never hide a preview there. A
   replan's may need to be wide to fit. */
.toasts {
  --floor: calc(8 * var(--lane-height) + 4.5rem);
  --toasts-inset: auto calc(var(--details-width) + 2.5rem) var(--floor) auto;
  width: max-content;
  max-width: min(46rem, 100vw - var(--details-width) - 3rem);
  max-height: calc(100dvh - var(--floor));
  overflow-y: auto;
}

/* A toast mustn't get in the way of the vans behind it. */
.toasts, .toast { pointer-events: none; }
.toast button { pointer-events: auto; }

.side-panel {
  display: flex;
  flex-direction: column;
  gap: 0.6rem;
  padding: 0.8rem;
  overflow-y: auto;
}

.side-panel :is(h2, h3, p) { margin: 0; }
.side-panel h2 { display: flex; align-items: center; gap: 0.45rem; font-size: 1rem; }
.side-panel > * { flex: none; }

.side-panel h3 {
  margin-top: 0.6rem;
  color: var(--muted-foreground);
  font-size: 0.72rem;
  letter-spacing: 0.07em;
  text-transform: uppercase;
}

.facts { display: grid; grid-template-columns: 4rem 1fr; gap: 0.15rem; margin: 0; }
.facts dt { color: var(--muted-foreground); }
.facts dd { margin: 0; }

.tiles { display: grid; gap: 0.4rem; margin: 0; padding: 0; list-style: none; }
.van-stop { display: flex; align-items: center; gap: 0.4rem; }
.hint { color: var(--muted-foreground); font-size: 0.8rem; line-height: 1.35; }
.late { color: var(--late); }
.safe { color: var(--safe); }

.van-badge {
  display: inline-grid;
  flex: none;
  place-items: center;
  width: 1.3rem;
  height: 1.3rem;
  border-radius: 0.35rem;
  background: var(--van);
  color: #fff;
  font-size: 0.78rem;
  font-weight: 700;
  line-height: 1;
}

.van-badge::before { content: attr(data-initial); }

.order-tag {
  padding: 0.1rem 0.35rem;
  border-radius: 0.3rem;
  background: var(--highlight);
  color: var(--on-highlight);
}

@media (width < 62rem) {
  .desk {
    grid-template:
      "bar" auto
      "plan" min(80vw, 55dvh)
      "orders" auto
      "timeline" auto
      "details" 1fr
      / minmax(0, 1fr);
    height: auto;
    min-height: 100dvh;
  }

  .toasts {
    --toasts-inset: 7.5rem 0.5rem auto auto;
    max-width: calc(100vw - 1rem);
    max-height: calc(100dvh - 8rem);
  }
}
