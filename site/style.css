@import "stet/look";

@palette { color: #2fb596 }

:root {
  --deep: #07151a;
  --panel: #0b1c22;
  --edge: #21414a;
  --gold: #ffc94d;
  --single: #ffa463;
  --double: #6fc7ff;
  --font-heading: "Iowan Old Style", "Palatino Linotype", Palatino, Georgia, serif;
}

body { margin: 0; background: var(--deep) }

.app {
  position: fixed;
  inset: 0;
  display: grid;
  grid-template: 100% / clamp(250px, 29.0625vw, 450px) 1fr;
}
.workspace { position: relative; display: grid; min-width: 0; container-type: inline-size }

/* The floor */

.stage {
  position: relative;
  overflow: hidden;
  touch-action: none;
  user-select: none;
  cursor: crosshair;
  outline-offset: -3px;
}
.stage.tool-move { cursor: grab }
.stage.tool-move:active { cursor: grabbing }
/* Someone who's using the keyboard is shown the point that Enter touches. */
.stage:focus-visible::after {
  content: "";
  position: absolute;
  inset: calc(50% - 9px);
  border: 2px solid #fff6dc;
  border-radius: 50%;
  box-shadow: 0 0 0 2px var(--deep);
}
.sheet {
  position: absolute;
  top: 0;
  left: 0;
  max-width: none;
  pointer-events: none;
  will-change: transform;
}

.artwork { position: absolute; width: 0; height: 0 }
marker { stroke-linecap: round; stroke-linejoin: round }
.fading { opacity: 0.25 }

.highlight { fill: none; stroke: #fff6dc; stroke-linecap: round; stroke-linejoin: round }
.highlight .glow { stroke-opacity: 0.3 }
.highlight .spine { stroke-width: 1.5px }
.highlight .spine, .handle path { vector-effect: non-scaling-stroke }
.handle :first-child { stroke: var(--deep) }

/* The tools, which float over the floor */

.dock {
  position: absolute;
  inset: auto 12px 16px;
  display: grid;
  justify-items: center;
  gap: 8px;
  pointer-events: none;
}
.tray, .hint { background: #0b1c22f2; border: 1px solid var(--edge); box-shadow: 0 6px 24px #0008 }
.tray {
  display: flex;
  align-items: center;
  gap: 4px 14px;
  padding: 6px;
  border-radius: 16px;
  pointer-events: auto;
}
.hint { margin: 0; padding: 4px 14px; border-radius: 14px; font-size: 0.875rem; text-align: center }
.hint.remark { color: var(--gold) }
.above-tools { display: flex; align-items: end; gap: 6px }
.turn-round {
  flex: none;
  background: var(--panel);
  border: 1px solid var(--gold);
  border-radius: 14px;
  pointer-events: auto;
}

.tools, .steps, .swatches { display: flex; align-items: center; gap: 2px }
.tools button {
  flex-direction: column;
  gap: 2px;
  width: 58px;
  height: auto;
  padding: 7px 0 5px;
  border-radius: 11px;
  font-size: 0.75rem;
}
.tools svg { width: 20px; height: 20px }
.tools button[aria-pressed="true"] { background: var(--gold); color: var(--deep) }

.swatch {
  width: 30px;
  height: 30px;
  padding: 3px;
  border: 2px solid transparent;
  border-radius: 50%;
  background: currentColor content-box;
}
.swatch[aria-pressed="true"] { border-color: currentColor }

/* The column with the two tiles */

.panel {
  display: flex;
  flex-direction: column;
  gap: 18px;
  padding: 20px;
  overflow-y: auto;
  background: var(--panel);
  border-right: 1px solid var(--edge);
}
.panel h1 { margin: 0 0 6px; font-size: 1.55rem; line-height: 1.15; color: #fff6dc }
.panel h2 { margin: 0 0 8px; font-size: 1.05rem; color: #fff6dc }
.panel p { margin: 0; font-size: 0.875rem; color: var(--muted-foreground) }

.large-tile {
  display: block;
  width: 100%;
  touch-action: none;
  user-select: none;
  cursor: crosshair;
}
.edge-label { font-size: 74px; fill: var(--muted-foreground) }
.edge-label .letter { font-size: 104px; font-weight: 700; fill: currentColor }

.single { color: var(--single) }
.double { color: var(--double) }
.edge {
  fill: none;
  stroke: currentColor;
  stroke-width: 12;
  stroke-linecap: round;
  stroke-linejoin: round;
}
.edge.picked { stroke-width: 28 }
.meeting .edge { stroke-width: 44 }
.parents {
  fill: #07151a80;
  stroke: #fff6dc;
  stroke-width: 2px;
  stroke-linejoin: round;
  vector-effect: non-scaling-stroke;
}
.open-gate { fill: var(--deep); stroke: #fff6dc; stroke-width: 16 }
.pulled { fill: var(--gold); stroke: var(--deep); stroke-width: 16 }

.meetings { display: grid; grid-template-columns: repeat(4, 1fr); gap: 6px }
.meeting {
  display: grid;
  justify-items: center;
  gap: 0;
  padding: 2px 2px 4px;
  border: 1px solid var(--edge);
  border-radius: 10px;
  font-size: 0.75rem;
}
.meeting svg { width: 100%; height: auto }
.meeting:hover { background: #ffffff0d }
.meeting[aria-pressed="true"] { border-color: var(--gold); color: var(--gold) }
.outlined { stroke: #3b6570; stroke-width: 24; stroke-linejoin: round }
.panel .never {
  align-self: center;
  padding: 2px;
  font-size: 0.75rem;
  line-height: 1.3;
  text-align: center;
}

.loose-ends {
  display: flex;
  align-items: center;
  justify-content: space-between;
  gap: 8px;
  margin-top: 8px;
}

/* The menus along the top of the floor */

.top-bar {
  position: absolute;
  inset: 12px 12px auto;
  display: flex;
  justify-content: space-between;
  align-items: start;
  gap: 8px;
  pointer-events: none;
}
.top-bar .tray { gap: 2px; padding: 4px; border-radius: 12px }
.compass {
  position: absolute;
  top: 68px;
  right: 12px;
  flex-direction: column;
  gap: 2px;
  padding: 4px;
  border-radius: 12px;
}
:is(.top-bar, .compass) [aria-pressed="true"] { background: var(--gold); color: var(--deep) }
.floating-panel, [role="menu"], dialog, .toast {
  background: var(--panel);
  border: 1px solid var(--edge);
}
[role="menuitem"]:has(.choice) { height: auto; padding: 7px 12px }
.choice { display: grid; text-align: start }
.choice small { color: var(--muted-foreground) }

/* Notices stay clear of the tools. */
.toasts { --toasts-inset: auto 1rem 10rem auto }

/* Help */

dialog.help { width: min(46rem, 100% - 2rem); max-width: none }
.help .columns { --column-width: 13rem; align-items: start }
.help .columns > .stack { flex: 2 1 22rem }
.help p { margin: 0 }
.help footer { display: flex; justify-content: end }

/* Where the floor is narrow, the tools take two rows and the menus lose their words. */

@container (max-width: 700px) {
  .dock { inset: auto 8px 8px; gap: 6px }
  .dock .tray { flex-wrap: wrap; justify-content: center; max-width: 344px }
  .tools button { width: min(53px, 14.75cqw); font-size: 0.6875rem }
  .hint { font-size: 0.75rem }
  .top-bar { inset: 8px 8px auto }
  .compass { top: 66px; right: 8px }
}

@container (max-width: 560px) {
  .top-bar > .tray > button > span { display: none }
}

/* Fingers can pinch, so they don't need the two zoom buttons. */
@media (pointer: coarse) {
  .compass { top: 72px }
  .compass > :nth-child(-n + 2) { display: none }
}

@media (max-height: 520px) {
  .panel { gap: 8px; padding: 12px }
  .panel h1 { font-size: 1.1rem }
  .panel header p, .hint:not(.remark) { display: none }
}

/* On a phone that's held upright, the two tiles lie side by side above the floor. */

@media (max-width: 700px) and (orientation: portrait) {
  .app { grid-template: auto 1fr / 100% }
  .panel {
    gap: 2px;
    max-height: 40vh;
    padding: 6px 12px;
    border-right: 0;
    border-bottom: 1px solid var(--edge);
  }
  .panel h1 { margin: 0; font-size: 1.25rem }
  .panel header p { display: none }
  .bench { display: grid; grid-template-columns: 1fr 1fr; align-items: center; gap: 0 8px }
  .edge-label { font-size: 0 }
  .edge-label .letter { font-size: 170px }
  .loose-ends { grid-column: 1 / -1; margin: 0 }

  /* The pairs make one row, with no room for their pictures. */
  .edges-that-meet { position: relative }
  .panel h2 { margin: 0 0 3px; font-size: 0.875rem; line-height: 18px }
  .meetings { grid-template-columns: repeat(7, 1fr); gap: 3px }
  .meeting { min-height: 32px; padding: 0; align-content: center; white-space: nowrap }
  .meeting svg { display: none }
  .panel .never { position: absolute; top: 0; right: 0; font-size: 0.6875rem }
}
