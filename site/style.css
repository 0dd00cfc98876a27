@import "stet/look";

@palette { color: #d9a44e; gray: warm }

:root {
  --font-sans: "Iowan Old Style", "Palatino Linotype", Palatino, Georgia, "Liberation Serif", serif;
  --font-heading: var(--font-sans);
  --font-size: 16px;
  --radius: 6px;
  --timber: #211a13;
  --plank: #2f251b;
  --cream: #f1e6cc;
  --faded: #bfae8e;
  --brass: #e3b261;
  --paper: #f4ead0;
  --ink: #3a2d20;
}

/* Stet's parts take their colors from these, on the timber and on paper. */
.dark { --secondary: #463828 }
.light { --background: #f4ead0; --card: #f4ead0; --popover: #f4ead0; --secondary: #e3d2a8; --border: #d8c8a2 }

body { background: var(--timber); color: var(--cream) }

main {
  display: grid;
  grid-template: auto minmax(0, 1fr) / minmax(0, 7fr) minmax(0, 5fr);
  gap: 10px 14px;
  height: 100dvh;
  min-height: 600px;
  outline: none;
  padding: 10px 16px 16px;
  background: var(--timber);
  color: var(--cream);
}

main > header { grid-column: 1 / -1; display: flex; flex-wrap: wrap; align-items: center; gap: 4px }
p { margin: 0 }
h1 { margin: 0 auto 0 0; font-size: 1.6rem; font-style: italic; font-weight: 400; letter-spacing: 0 }

.boat-side, .chart-side { display: flex; flex-direction: column; gap: 10px }

.lookout, .chart { position: relative; flex: 1; overflow: hidden; border-radius: 8px }
canvas { position: absolute; inset: 0; width: 100%; height: 100% }

/* The view from the boat */

.lookout { border-radius: 8px 8px 0 0 }

.lookout canvas { cursor: crosshair }

.hour, .heading, .foreseen {
  position: absolute;
  top: 10px;
  z-index: 1;
  padding: 2px 12px;
  border-radius: 99px;
  background: rgb(24 20 16 / 62%);
  color: var(--cream);
  font-variant-numeric: lining-nums tabular-nums;
  pointer-events: none;
}

.hour, .foreseen { left: 10px }
.heading { right: 10px }

.banner {
  position: absolute;
  inset: 44px 10px auto;
  width: fit-content;
  max-width: min(34rem, 100% - 20px);
  margin-inline: auto;
  padding: 7px 20px 9px;
  border: 3px double #3a2d2088;
  background: var(--paper);
  box-shadow: 0 3px 14px rgb(24 20 16 / 35%);
  color: var(--ink);
  line-height: 1.25;
  text-align: center;
  pointer-events: none;
  animation: appear 0.6s;
}

.banner h2 { margin: 0; font-size: clamp(1.1rem, 2vw, 1.6rem); font-style: italic; font-weight: 400 }
@keyframes appear { from { opacity: 0 } }

.remark {
  display: grid;
  place-items: center;
  min-height: 3.3rem;
  margin: -10px 0 0;
  padding: 4px 14px;
  border-radius: 0 0 8px 8px;
  background: var(--plank);
  font-size: 1.05rem;
  font-style: italic;
  line-height: 1.25;
  text-align: center;
}

/* The controls */

.controls { display: flex; flex-wrap: wrap; justify-content: space-between; gap: 8px }
.controls [role=group] { display: flex; gap: 4px }
.controls button { min-height: 42px }
.hold { width: 44px; padding: 0; touch-action: none; user-select: none }
.held, .controls [aria-pressed=true], .controls [aria-expanded=true], .goals [aria-pressed=true] { background: #27585c; border-color: #6fb0b0 }
button kbd { padding: 0 5px; border: 1px solid; background: none; box-shadow: none; color: inherit; font: 0.7rem/1.5 system-ui, sans-serif; opacity: 0.7 }

/* The chart */

.chart { border-radius: 8px 8px 0 0; background: var(--paper) }
.chart canvas { cursor: pointer; touch-action: none }
.chart canvas:focus-visible { outline: 3px solid var(--ink); outline-offset: -5px }

/* The paper has browned at its edges. */
.chart::after {
  content: "";
  position: absolute;
  inset: 0;
  box-shadow: inset 0 0 46px rgb(130 88 32 / 34%);
  pointer-events: none;
}

.key {
  display: flex;
  flex-wrap: wrap;
  justify-content: center;
  gap: 0 16px;
  margin: -10px 0 0;
  padding: 5px 8px;
  border-radius: 0 0 8px 8px;
  background: #e6d8b4;
  color: var(--ink);
  font-size: 0.88rem;
  list-style: none;
}

.key li { display: flex; align-items: center; gap: 5px; margin: 0 }
.key i { width: 14px; height: 11px; border: 1px solid #3a2d2066; border-radius: 2px }
.key span { display: flex; align-items: center; gap: 3px; white-space: nowrap }
.key .lines i { width: 15px; height: 2px; border: 0; border-radius: 0; background: currentColor }
.key .lines .broken { background: repeating-linear-gradient(90deg, currentColor 0 3px, transparent 3px 6px) }
.key u { min-width: 1.4em; border-bottom-style: solid; line-height: 1; text-align: center; text-decoration: none }
.doubtful { background: linear-gradient(90deg, #d6ded0 50%, #eedbb7 50%) }

/* A passage */

.passage { display: flex; flex-wrap: wrap; align-items: center; gap: 6px; padding: 8px 12px; border: 1px solid var(--brass); border-radius: 8px; background: var(--plank) }
.passage strong { color: var(--brass) }
.passage > button { min-width: 52px; min-height: 42px }
.goals { display: flex; flex-wrap: wrap; gap: 4px; width: 100% }
.terms { display: grid; flex: 1; align-content: center; line-height: 1.25; font-variant-numeric: lining-nums }

/* There's always room for a plan's three lines, so that the chart stays put as goals are tried. */
.planner .terms { min-height: 3.75em }

/* The tide */

.tide { display: flex; flex-wrap: wrap; align-items: center; gap: 4px; padding: 8px 12px 4px; border-radius: 8px; background: var(--plank) }
.tide-now { flex: 1 0 11rem }
.tide-now strong { color: var(--brass); font-size: 1.25rem }
.waits { display: flex; flex-wrap: wrap; align-items: center; gap: 6px }
.waits span, .curve-legend { color: var(--faded) }

.curve { position: relative; width: 100%; height: 46px }
.curve svg, .curve input { position: absolute; inset: 0; width: 100%; height: 100%; margin: 0 }
.curve path { fill: #35605f; stroke: #a5d3c0; stroke-width: 1.5; vector-effect: non-scaling-stroke }
.curve input { appearance: none; border-radius: 0; background: none; cursor: ew-resize }
.curve input::-webkit-slider-runnable-track { height: 100%; background: none }
.curve input::-moz-range-track { background: none }
.curve input::-webkit-slider-thumb { appearance: none; width: 6px; height: 46px; margin: 0; border: 0; border-radius: 3px; background: var(--brass) }
.curve input::-moz-range-thumb { width: 6px; height: 46px; border: 0; border-radius: 3px; background: var(--brass) }
.curve-legend { display: flex; justify-content: space-between; gap: 8px; width: 100%; font-size: 0.82rem; font-style: italic; text-align: center }

/* The places to find */

.places { display: grid; grid-template-columns: repeat(3, 1fr); gap: 6px; margin: 0; padding: 0 }

.places li {
  display: flex;
  align-items: center;
  gap: 8px;
  margin: 0;
  padding: 5px 8px;
  border: 1px dashed #54452f;
  border-radius: 6px;
  color: var(--faded);
  line-height: 1.2;
}

.places small { display: block; color: var(--faded); font-size: 0.8rem; font-style: italic }
.places .rumored { border-color: var(--brass); color: var(--cream) }
.places .found { border-style: solid; background: var(--plank); color: var(--brass) }

/* Dialogs are pages from the boatman's notebook. */

dialog.light { background: var(--paper); color: var(--ink) }
dialog h2 { margin: 0; font-size: 1.6rem; font-style: italic; font-weight: 400; outline: none }
dialog.help, dialog.ending { width: 36rem }
dialog.log { width: 34rem }

.naming { display: grid; grid-template-columns: minmax(0, 1fr) auto; gap: 0 8px; margin-top: 18px; padding-top: 14px; border-top: 1px solid #3a2d2044 }
.naming button { align-self: end }
.naming p { grid-column: 1 / -1; padding-block: 4px }
.named { display: grid; gap: 4px; margin: 6px 0 0; padding: 0; list-style: none }
.named li { margin: 0 }
.named button { justify-content: start; width: 100%; height: auto; min-height: 42px; padding-block: 6px; text-align: start; white-space: pre-wrap; overflow-wrap: anywhere; font-variant-numeric: lining-nums }

.tally { display: flex; flex-wrap: wrap; justify-content: space-between; gap: 8px 24px; margin: 0; padding: 12px 0; border-block: 1px solid #3a2d2044 }
.tally dt { font-style: italic }
.tally dd { margin: 0; color: #a5321f; font-size: 1.6rem }

@media (max-width: 1460px) {
  .controls button { padding-inline: 7px; font-size: 0.9rem }
  .hold { width: 34px }
  .controls > *, .controls button { flex-grow: 1 }
}

@media (max-width: 1260px) {
  .key { gap: 0 9px; font-size: 0.76rem }
  .places svg { display: none }
}

/* On a phone, the chart comes under the controls, and the tide under that. */

@media (max-width: 860px) {
  main { display: flex; flex-direction: column; height: auto; padding: 6px 8px 16px }
  main > header { gap: 0 }
  main > header button { padding-inline: 8px }
  h1 { font-size: 1.2rem }
  .boat-side, .chart-side { display: contents }
  .lookout { flex: none; height: max(230px, 33dvh) }
  .chart { flex: none; height: max(260px, 36dvh) }
  .tide, .places { order: 1 }
  .places { grid-template-columns: 1fr 1fr }
  .remark, .banner p, .hour, .heading { font-size: 0.9rem }
  .controls [role=group]:first-child { order: 1; width: 65% }
  .controls > :last-child { order: 1 }
  .passage { padding: 6px 8px; font-size: 0.9rem }
  .passage button { padding-inline: 7px }
  .promise { position: sticky; top: 0; bottom: 0; z-index: 2 }
  .controls kbd { display: none }
  dialog.log { max-width: 100vw; padding-inline: 14px }
}

/* On a phone that's held sideways, the chart is beside the view, and the buttons are under both. */

@media (min-width: 560px) and (max-width: 960px) and (max-height: 500px) {
  html { background: var(--timber) }

  /* The last row has no height, so that the others fill the screen and it hangs below them. */
  main {
    display: grid;
    grid-template:
      "header chart" auto
      "view chart" minmax(0, 1fr)
      "remark key" auto
      "controls controls" auto
      "tide places" 0
      / minmax(0, 7fr) minmax(0, 5fr);
    gap: 0 8px;
    height: 100dvh;
    min-height: 0;
    padding: 4px 8px 0;
  }

  main > header { grid-area: header; flex-wrap: nowrap; gap: 0 }
  main > header button { padding-inline: 8px }
  main > header .wide-only, .controls kbd { display: none }
  h1 { font-size: 1.1rem; white-space: nowrap }
  .boat-side, .chart-side { display: contents }
  .lookout { grid-area: view; height: auto }
  .chart { grid-area: chart; height: auto }
  .remark { grid-area: remark; min-height: 40px; margin: 0; padding: 2px 8px }
  .remark, .banner p, .hour, .heading { font-size: 0.85rem }
  .key { grid-area: key; align-content: center; margin: 0; padding: 0 4px; font-size: 0.7rem; line-height: 1.2 }
  .controls { grid-area: controls; flex-wrap: nowrap; padding-block: 6px }
  .controls [role=group]:first-child { order: 0; width: auto; flex-grow: 3 }
  .passage { grid-area: view; align-self: start; position: relative; z-index: 2; margin: 38px 4px 0; padding: 4px 8px; font-size: 0.85rem }
  .passage button { padding-inline: 7px }
  .tide { grid-area: tide; align-self: start }
  .places { grid-area: places; align-self: start; grid-template-columns: 1fr 1fr; padding-bottom: 8px }

  /* A notice mustn't cover the buttons. */
  .toasts { --toasts-inset: auto 8px 58px auto }
  #notices { margin-bottom: 44px }
}
