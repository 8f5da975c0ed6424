@import "stet/look";

@palette { color: #4a90e2 }

:root {
  --night: #070b14;
  --panel: #0e1422;
  --edge: #222c42;
  --chalk: #eef3fb;
  --dim: #9aa8c0;
  --font-size: 14px;
}

body { margin: 0; background: var(--night) }

main {
  display: grid;
  height: 100dvh;
  min-height: 34rem;
  background: var(--panel);
  color: var(--chalk);
  font-variant-numeric: tabular-nums;
}

h1, h2, p { margin: 0 }

/* The stage is two canvases, with words laid over their corners. */
.stage { position: relative; overflow: hidden; user-select: none }
.stage > * { position: absolute }
.stage > canvas { inset: 0; width: 100%; height: 100% }
.stage > :is(hgroup, p) { pointer-events: none; text-shadow: 0 1px 8px var(--night) }
.stage hgroup { top: 1.25rem; left: 1.5rem }
.stage h1 { font-size: 1.5rem }
.stage hgroup p { color: var(--dim) }

.counter { top: 1rem; right: 1.5rem; display: grid; justify-items: end; color: var(--dim) }
.counter strong { font-size: 3.75rem; line-height: 1; color: var(--chalk) }
