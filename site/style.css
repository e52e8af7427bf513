@import "stet/look";

@palette { color: #7c8cff; gray: cool; buttons: ink }

:root {
  --night: #0b0e1a;
  --panel: #151a2d;
  --edge: #2a3252;
  --quiet: #aab2cc;
  --gap: 12px;
  --padding: 10px;
  --warning-height: 0px;

  /* Two rows of four pictures, and the bars above and below them, fit in the window. */
  --picture: min((100vw - 160px) / 4, max(210px, (100dvh - 290px) / 2), 400px);
}

/* These match pictures/ink.stet. */
.green { --ink: #2fc76e }
.blue { --ink: #4596ff }
.red { --ink: #ff5d5d }
.yellow { --ink: #ffd23f }

body {
  min-height: 100dvh;
  background: radial-gradient(120% 70% at 50% 0, #1d2447, transparent) no-repeat var(--night);
}

/* This isn't a grid, since a hint couldn't then stick to the window outside its own row. */
main {
  display: flex;
  flex-wrap: wrap;
  align-content: start;
  gap: var(--gap);
  width: calc(4 * (var(--picture) + 2 * var(--padding) + 2px) + 3 * var(--gap));
  margin-inline: auto;
  padding-block: var(--gap) calc(var(--gap) + var(--warning-height));
  background: none;
}

/* Stet's notices have colors of their own. */
button:where(:not(#notices *)):not(.plain, .primary, .ghost) { background: #343d66 }
button:where(:not(#notices *)):not(.plain, .primary, .ghost, :disabled):hover { background: #444f80 }

canvas { display: block; width: 100%; height: auto; aspect-ratio: 1 }

/* The wait for the save is nearly always too short to mention. */
.waiting { margin: 0; padding-top: 40dvh; color: var(--quiet); text-align: center; animation: appear 0s 1s backwards }
@keyframes appear { from { visibility: hidden } }

/* The masthead */

.masthead { width: 100%; display: flex; flex-wrap: wrap; align-items: center; gap: 8px 16px }
.masthead h1 { margin: 0 auto 0 0; font-size: 1.35rem; font-weight: 800; letter-spacing: -0.02em }

.masthead h1 span {
  background: linear-gradient(90deg, #2fc76e 30%, #2fc76e40);
  background-clip: text;
  color: transparent;
}

.schedule { display: flex; gap: 2px; padding: 3px; border-radius: 10px; background: #0b0e1a99 }
.late-number { display: contents }
.schedule input { width: 5.5em; height: 30px; min-height: 0; margin-left: 2px }

.schedule button {
  display: flex;
  align-items: center;
  justify-content: center;
  gap: 3px;
  height: 30px;
  padding: 0 11px;
  border-radius: 7px;
  color: var(--quiet);
  font-weight: 600;
}

.schedule button svg { width: 13px; height: 13px; stroke-width: 3.5 }
.schedule button.aired { color: #5fe39a }
.schedule button:hover { background: var(--edge) }
.schedule button[aria-current="true"] { background: #f4f6ff; color: var(--night) }

/* The panels that hold the pictures */

.monitors { display: contents }

.panel {
  position: relative;
  flex: 1 20%;
  min-width: 0;
  padding: 0 var(--padding) var(--padding);
  border: 1px solid var(--edge);
  border-radius: 12px;
  background: var(--panel);
}

.panel h2 {
  display: flex;
  align-items: center;
  gap: 0.35em;
  height: 32px;
  margin: 0;
  font-size: 0.875rem;
  font-weight: 600;
  white-space: nowrap;
}

.monitor { background: #090b14 }
.monitor h2 b { color: var(--ink) }

.layers { display: contents }
.layer h2 small { color: var(--quiet); font-size: inherit; font-weight: 400 }
.blanks { margin-left: auto; color: var(--quiet); font-weight: 400; font-variant-numeric: tabular-nums }
.enlarge { display: none }
.sheet { position: relative; border-radius: 4px; cursor: crosshair; touch-action: none; user-select: none }
#marked-cell { position: absolute; aspect-ratio: 1; scroll-margin: 4px; pointer-events: none }

.side-view { container-type: inline-size; background: none }
.side-view header { display: flex; align-items: center; justify-content: space-between }
.sight { position: absolute; inset: auto 0 8px; margin: 0; color: var(--quiet); font-size: 0.8rem; text-align: center }

.removals { display: flex; align-items: center; gap: 3px; color: var(--quiet); font-size: 0.8rem }
.removals span { margin-right: 3px }
@container (width < 235px) { .removals span { display: none } }

.removals button {
  display: grid;
  place-items: center;
  width: var(--removal, 22px);
  height: var(--removal, 22px);
  border: 1.5px solid var(--ink);
  border-radius: 50%;
  background: var(--ink);
}

.removals svg { width: 62%; height: 62%; fill: #0b0e1ab0 }
.removals button[aria-pressed="true"] { border-style: dashed; background: none }
.removals button[aria-pressed="true"] svg { fill: var(--ink) }

/* The console along the bottom */

.console { display: grid; grid-template-columns: repeat(4, minmax(0, 1fr)); gap: var(--gap); align-items: start; width: 100% }

/* A hint stays at the foot of the window for as long as its own place is further down. */
:is(.console, .caption):has(.hint) { position: sticky; bottom: var(--warning-height); box-shadow: 0 0 0 4px var(--night) }
.console:has(.hint) { background: var(--night) }

/* This marks the foot of that place, and takes no room. */
#console-end { align-self: end; margin-left: calc(-1 * var(--gap)); scroll-margin-block: var(--gap) }

.brushes { display: grid; grid-template-columns: repeat(6, 1fr); gap: 6px }

.brush {
  position: relative;
  display: grid;
  place-items: center;
  height: 46px;
  border-radius: 10px;
  background: var(--ink);
  color: #0b0e1ab0;
}

.brush svg { width: 22px; height: 22px }
.brush:not(.eraser, .pencil) svg { fill: currentColor }
.brush:is(.eraser, .pencil) { --ink: #3a4368; color: white }
.brush:hover { filter: brightness(1.12) }
.brush[aria-pressed="true"] { box-shadow: 0 0 0 2px var(--night), 0 0 0 4px white }
.brush small { position: absolute; top: 1px; left: 5px; color: inherit; font-size: 0.65rem; font-weight: 700 }

/* The pencil is a switch, so it lights up in place of taking the chosen brush's ring. */
.brush.pencil[aria-pressed="true"] { --ink: #f4f6ff; box-shadow: none; color: var(--night) }

.controls { display: grid; gap: 10px }
.tools { display: grid; grid-template-columns: repeat(3, 1fr) 2fr 1.6fr; gap: 6px }
.tools .ask { gap: 3px }
.tools button { width: auto; min-width: 0; padding-inline: 0 }

.caption {
  grid-column: span 3;
  align-self: stretch;
  overflow: hidden;
  border-radius: 12px;
  background: linear-gradient(90deg, #232b52, var(--panel));
}

.caption h2 {
  display: flex;
  align-items: center;
  gap: 12px;
  margin: 0;
  background: linear-gradient(90deg, #f4f6ff 30%, #f4f6ff00 85%);
  color: var(--night);
  font-size: 1rem;
  font-weight: 800;
}

.tag {
  padding: 4px 22px 4px 14px;
  clip-path: polygon(0 0, 100% 0, calc(100% - 10px) 100%, 0 100%);
  background: #3346d3;
  color: white;
  font-size: 0.8rem;
  letter-spacing: 0.08em;
  line-height: 20px;
  text-transform: uppercase;
}

.message { display: flex; align-items: center; gap: 6px 16px; min-height: 64px; padding: 4px 14px }
.message p { flex: 1; margin: 0; font-size: 1rem }
.message ul { flex: 2.8; margin: 0; padding: 0; font-size: 0.85rem; line-height: 1.35; list-style: none }
.message li { margin: 0 }
.hint { color: #7df3ff; font-weight: 600 }
.hint b { color: var(--ink) }
.alarm { color: #ff7ac2 }
.solved { color: #5fe39a }

/* The warning has a strip along the window's foot, which the page and the dialogs leave room for. */

:root:has(.not-saved) { --warning-height: 2.25rem; scroll-padding-bottom: var(--warning-height) }
.has-warning dialog { bottom: var(--warning-height); max-height: calc(100dvh - 2rem - var(--warning-height)) }
.warning-holder { display: contents }

.not-saved {
  position: fixed;
  inset: auto 0 0;
  display: grid;
  place-items: center;
  width: auto;
  max-width: none;
  min-height: var(--warning-height);
  margin: 0;
  padding: 0 8px;
  border: 0;
  border-radius: 0;
  background: #ffd23f;
  color: var(--night);
  font-size: 0.8rem;
  line-height: 1rem;
  text-align: center;
}

#unread-save {
  grid-column: 1 / -1;
  display: flex;
  align-items: center;
  gap: 12px;
  width: 100%;
  padding: 6px 6px 6px 14px;
  border: 1px solid #ffd23f;
  border-radius: 12px;
}

#unread-save p { flex: 1; margin: 0 }

/* The dialogs */

dialog { border: 1px solid var(--edge); border-radius: 18px; background: var(--panel); --removal: 32px }
dialog::backdrop { background: #05060dd0 }
dialog :is(h2, p) { margin: 0 }
dialog footer { display: flex; gap: 8px; margin: 0 }
dialog .removals { gap: 8px; font-size: inherit }

.on-air { display: grid; justify-items: center; gap: 14px; width: 28rem; text-align: center }
.forecast { color: var(--quiet); font-size: 1rem; text-wrap: balance }

.lamp {
  padding: 3px 18px;
  border-radius: 6px;
  background: #e5243b;
  box-shadow: 0 0 28px #ff2e4688;
  color: white;
  font-weight: 800;
  letter-spacing: 0.2em;
  text-transform: uppercase;
}

.television {
  width: min(100%, 44dvh);
  overflow: hidden;
  border: 8px solid #2f3860;
  border-radius: 20px;
  background: var(--night);
}

.help { display: grid; grid-template-columns: 18rem 1fr; gap: 32px; width: 52rem; max-width: calc(100vw - 32px) }
.lesson { display: grid; gap: 14px; align-content: start; font-size: 0.95rem }
.lesson h2 { font-size: 1.4rem }
.lesson :is(p, details) { margin: 0; color: #cdd3ea }
.lesson strong { color: white }
.lesson details p { margin-block: 8px }

.demonstration { display: grid; gap: 14px; align-content: start; justify-items: center }
.demonstration figure { display: flex; align-items: center; gap: 12px; margin: 0 }
.demonstration figcaption { margin: 0; color: var(--quiet) }
.demonstration .television { flex: none; width: 128px; border-width: 5px; border-radius: 12px }

.legend { display: grid; gap: 6px; margin: 0; padding: 12px; border-radius: 10px; background: #090b14 }
.legend li { display: flex; align-items: center; gap: 10px; margin: 0 }
.legend .count { display: grid; flex: none; place-items: center; width: 24px; height: 24px; padding: 0; font-weight: 700 }
.count.short { border-radius: 50%; background: #4596ff; color: var(--night) }
.count.met { background: none; color: #4596ff }
.count.over { border: 2px solid #e0007a; border-radius: 3px; background: white; color: #e0007a }

/* A narrow screen has the shots in two rows, and shows two of the layers small. */

@media (width < 960px) {
  :root { --gap: 6px; --padding: 4px }

  main { width: auto; max-width: 560px; padding-inline: var(--gap) }

  .masthead { gap: 2px 8px }
  .masthead h1 { font-size: 1.1rem }
  .schedule { order: 1; flex: 1 0 100%; min-width: 0 }
  .schedule button { flex: 1; gap: 1px; min-width: 0; padding: 0; font-size: 0.8rem }
  .schedule button svg { width: 10px }
  .schedule input { width: 4em; padding-inline: 6px }

  .panel { border-radius: 8px }
  .panel h2 { height: 22px; font-size: 0.8rem }
  .monitor { flex-basis: 40% }

  .layers { display: grid; grid-template-columns: 1fr 0.415fr; gap: var(--gap); width: 100% }
  .layer { grid-column: 2 }
  .layer.active { grid-area: 1 / 1 / 3 }
  .layer:not(.active) :is(small, .blanks) { display: none }
  .layer:not(.active) .enlarge { display: block; position: absolute; inset: 0; width: 100% }

  .console { display: contents }
  .controls { gap: 8px; width: 100%; padding-block: 4px }
  .brush { height: 40px }
  .caption { width: 100% }
  .caption h2 { background: #f4f6ff }
  .message { flex-wrap: wrap; padding-block: 10px }
  .message :is(p, ul) { flex-basis: 100% }

  .side-view { flex-basis: 100%; order: 1; padding: 8px 12px; --removal: 30px }

  .help { grid-template-columns: 1fr; gap: 20px; width: 30rem }
  .lesson footer button { flex: 1 }
  .demonstration { grid-template-columns: 1.3fr 1fr; gap: 4px 12px; align-items: center }
  .demonstration figure { flex-direction: column; gap: 4px; font-size: 0.75rem; text-align: center }
  .demonstration .television { width: 100px }
  .demonstration .removals { grid-column: 1 / -1 }
}

/* Where the help has to scroll, its button stays in view, so that it opens at its top. */

@media (width < 960px) or (height < 700px) {
  .help { padding-bottom: 0 }
  .lesson footer { position: sticky; bottom: 0; padding-block: 12px 16px; background: var(--panel) }
}

/* A phone on its side has just room for one of Monday's cells above the longest hint. */

@media (width < 960px) and (height < 480px) {
  .caption:has(.hint) h2 { display: none }
  .message:has(.hint) { display: grid; grid-template-columns: 1fr auto; gap: 2px 12px; padding-block: 6px }
  .hint ~ ul { grid-area: 2 / 1 / 3 / 3 }
}

/* On air would open scrolled to its buttons if it didn't fit, so a short window has them beside the picture. */

@media (width >= 560px) and (height < 640px) {
  .on-air {
    --television: min(100dvh - 5rem - var(--warning-height), 40vw, 20rem);
    grid-template-columns: var(--television) 1fr;
    gap: 8px 20px;
    align-items: center;
    width: calc(var(--television) + 24rem);
    max-width: calc(100vw - 32px);
    padding: 16px;
  }

  .on-air .television { grid-row: 1 / 6; width: 100% }
}
