@import "stet/look";

@palette { color: #4a90e2 }

:root {
  --night: #070b14;
  --panel: #0e1422;
  --edge: #222c42;
  --chalk: #eef3fb;
  --dim: #9aa8c0;
  --font-size: 14px;
}

body { margin: 0; background: var(--night) }

main {
  display: grid;
  grid-template: "stage map panel" minmax(0, 1fr) "chart map panel" auto / minmax(0, 1fr) auto auto;
  height: 100dvh;
  min-height: 34rem;
  background: var(--panel);
  color: var(--chalk);
  font-variant-numeric: tabular-nums;
}

h1, h2, p { margin: 0 }
.deck { display: contents }

/* The stage is two canvases, with words laid over their corners. */
.stage { grid-area: stage; position: relative; overflow: hidden; user-select: none }
.stage > * { position: absolute }
.stage > canvas { inset: 0; width: 100%; height: 100% }
.stage > :is(hgroup, p) { pointer-events: none; text-shadow: 0 1px 8px var(--night) }
.stage hgroup { top: 1.25rem; left: 1.5rem }
.stage h1 { font-size: 1.5rem }
.stage hgroup p { color: var(--dim) }

.counter { top: 1rem; right: 1.5rem; display: grid; justify-items: end; color: var(--dim) }
.counter strong { font-size: 3.75rem; line-height: 1; color: var(--chalk) }

.scene { cursor: grab; touch-action: none }
.scene:active { cursor: grabbing }
.caption { bottom: 1rem; left: 1.5rem; right: 13rem; display: grid; color: var(--dim) }
.caption strong { font-size: 1.15rem; color: var(--chalk) }
.forecast { color: var(--chalk) }
.playback { bottom: 1rem; right: 1.5rem }
/* It stands above the other buttons, so that they don't move when it comes or goes. */
.skip { position: absolute; right: 0; bottom: calc(100% + 0.3rem) }

/* The panel of controls. */
.panel {
  grid-area: panel;
  width: 23rem;
  padding: 0.5rem 1.25rem 1rem;
  overflow-y: auto;
  border-left: 1px solid var(--edge);
}

.panel [role="tab"] { flex: 1; justify-content: center; font-size: 1rem }
.panel [role="tabpanel"] { display: grid; gap: 1.2rem; padding-top: 1.1rem }
.panel .stack { --gap: 0.7rem }
h2 { display: flex; justify-content: space-between; align-items: baseline; gap: 1rem; font-size: 0.95rem }
h2 small { font-size: 0.78rem; font-weight: 400; letter-spacing: 0; color: var(--dim) }
.pair { display: grid; grid-template-columns: 1fr 1fr; gap: 1rem }
.pair label { color: var(--dim); font-weight: 400 }
.pair b { color: var(--chalk) }
.pair input { width: 100%; min-width: 0 }

.toolbox { display: flex; flex-wrap: wrap; gap: 0.4rem }
.toolbox > button { flex: 1 0 22% }
.toolbox > button.icon { flex: none }
.choices { display: flex; gap: 0.4rem }
.choices button { flex: 1; padding-inline: 0 }
.panel [aria-pressed="true"] { background: var(--chalk); color: var(--night) }

/* A link has no spaces to wrap at, and notices that pile up have to be scrolled through. The
   padding lets one slide in without a scroll bar flashing. */
.toasts { overflow-wrap: anywhere; overflow-y: auto; padding-bottom: 0.5rem; margin-bottom: -0.5rem }

/* The list of kept tools. It leaves room below for the notices, so that they hide none of it.
   A link that couldn't be copied takes more. */
main { --notice-room: 7rem }
main:has(.toast[data-kind="error"]) { --notice-room: min(14rem, 40dvh) }
.kept { display: flex; flex-direction: column; gap: 0.25rem; width: 24rem; max-height: calc(100dvh - 2rem - var(--notice-room)); margin: 0.75rem auto auto; padding: 0.5rem }
main:has(.kept) .toasts { max-height: var(--notice-room) !important }
.panel .kept * { scroll-margin-top: 0 }
.kept header { display: flex; justify-content: space-between; align-items: center; margin: 0 }
.kept :is(h2, p) { padding: 0.25rem }
.kept ul { display: grid; gap: 0.25rem; margin: 0; padding: 0.25rem; list-style: none; overflow-y: auto; overscroll-behavior: contain; scroll-padding-block: 4.5rem }
.kept li { display: flex; align-items: center; gap: 0.25rem; margin: 0 }
.kept .choose { flex: 1; justify-content: start; gap: 0.75rem; height: auto; padding: 0.25rem }
.kept .thumbnail { flex: none; width: 4rem; height: 4rem; border-radius: 0.4rem; background: var(--night) }
.thumbnail * { stroke: var(--night); stroke-width: 0.75px; vector-effect: non-scaling-stroke }
.thumbnail line { stroke: #a9b6c9; stroke-width: 2px }
.bolt-bare { fill: var(--chalk) }
.bolt-small { fill: #ffe9a3 }
.bolt-medium { fill: #e8b23a }
.bolt-large { fill: #c4701c }

.axes { display: grid; gap: 0.8rem; margin: 0; padding: 0; list-style: none }

.axes li {
  display: grid;
  grid-template: "letter role figure spin" auto "letter bar bar spin" auto / auto 1fr auto auto;
  gap: 0.2rem 0.7rem;
  align-items: center;
  margin: 0;
}

.axes button { grid-area: spin }
.letter { grid-area: letter; display: grid; place-items: center; width: 1.75rem; height: 1.75rem; border-radius: 50%; background: currentColor }
.letter span { color: var(--night); font-weight: 700 }
.figure { color: var(--chalk) }
.bar { grid-area: bar; height: 5px; border-radius: 3px; background: currentColor }

.antenna { display: grid; gap: 0.4rem; padding: 0.8rem 1rem; border-radius: 0.6rem; background: #161f33 }
.antenna label { font-weight: 600 }

.gauges { display: grid; grid-template-columns: 1.6fr 1.2fr 0.8fr; margin: 0; padding-top: 1rem; border-top: 1px solid var(--edge) }
.gauges div { display: block }
.gauges :is(dt, small) { font-size: 0.8rem; font-weight: 400; color: var(--dim) }
.gauges dd { margin: 0; font-size: 1.35rem; font-weight: 600; white-space: nowrap }

/* The map. Its ball takes up 88% of the canvas, and has to be 280 pixels across. */
.map { grid-area: map; display: flex; flex-direction: column; gap: 0.7rem; width: clamp(336px, 25vw, 30rem); padding-block: 1rem; overflow-y: auto; border-left: 1px solid var(--edge) }
.map > :not(.globe) { margin-inline: 1.25rem }
.globe { position: relative; flex: none; align-self: center; width: clamp(320px, 46dvh, 100%); aspect-ratio: 1 }
.globe canvas { position: absolute; width: 100%; height: 100% }
/* It's round, so that a finger can still scroll the page by its corners. */
.still { border-radius: 50%; cursor: crosshair; touch-action: none; outline-offset: -2px }
.outlook { font-size: 1.05rem; font-weight: 600; text-align: center }
.map input:invalid { border-color: #ff6b81; outline-color: #ff6b81 }
.map label:has(:invalid) small { color: #ff6b81 }
.key { display: grid; gap: 0.15rem; margin-block: 0; padding: 0; list-style: none; font-size: 0.8rem; color: var(--dim) }
.key li { display: flex; align-items: center; gap: 0.6rem; margin: 0 }
.key i { flex: none; width: 1.5rem; height: 1px; background: currentColor }
.key .bold { height: 2px }
.key .shaded { height: 0.75rem }
.key .track { height: 6px; border-block: 1px solid var(--chalk); background: var(--night) }

/* The chart below the cabin. */
.instrument { grid-area: chart; display: grid; grid-template: auto minmax(0, 1fr) / minmax(0, 1fr); gap: 0.5rem; height: clamp(10rem, 27dvh, 16rem); padding: 0.8rem 1.25rem 0.5rem; border-top: 1px solid var(--edge) }
.instrument canvas { width: 100%; height: 100% }
.instrument p { place-self: center }

/* Beside the map in a small window, the cabin is as narrow as on a phone. */
@media (max-width: 76rem) {
  .panel { width: 21rem }
  .stage hgroup { top: 0.75rem; left: 1rem }
  .stage h1 { font-size: 1.1rem }
  .stage hgroup p { display: none }
  .counter { top: 0.6rem; right: 1rem; line-height: 1.2 }
  .counter strong { font-size: 2.25rem }
  .caption { bottom: 0.5rem; left: 1rem; right: 11.5rem; font-size: 0.78rem; line-height: 1.25 }
  .caption strong { font-size: 0.95rem }
  /* With a forecast it reaches the ball, so the tool may pass behind its words. */
  .caption:has(.forecast) { max-width: max-content; background: #070b14b0; box-shadow: 0 0 6px 6px #070b14b0 }
  .playback { bottom: 0.6rem; right: 0.75rem; --gap: 0.3rem }
}

/* The buttons are wider on a touch screen. */
@media (pointer: coarse) { .caption { margin-right: 1.5rem } }

/* On a narrow screen the cabin stays in view, and the controls scroll beneath it. */
@media (max-width: 60rem) {
  main { display: block; height: auto; min-height: 100dvh }
  .stage { position: sticky; top: 0; z-index: 2; height: 54dvh; border-bottom: 1px solid var(--edge) }
  .panel, .map { width: auto; border-left: 0 }
  :is(.panel, .map) * { scroll-margin-top: calc(54dvh + 1rem) }
  .map { overflow: visible; border-top: 1px solid var(--edge) }
  .globe { width: 320px; margin-block: -0.7rem }
  .instrument { height: 13rem }
}

/* If the whole ball won't fit beneath the cabin, the cabin scrolls away after the panel. */
@media (max-width: 60rem) and (max-height: 41rem) {
  .deck { display: block }
  .map * { scroll-margin-top: 0 }
}

/* A phone on its side has no room for both. */
@media (max-width: 60rem) and (max-height: 32rem) {
  .stage { position: relative; height: 85dvh }
  .panel * { scroll-margin-top: 0 }
}
