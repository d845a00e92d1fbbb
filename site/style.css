@import "stet/look";
@palette { color: #e8a832 }

:root {
  --font-heading: "Iowan Old Style", Palatino, Georgia, serif;
  --unit: min(100vw / 168, 100vh / 106); /* One of the world's units. */
  --words-size: clamp(11px, min(1.6vh, 1vw), 22px);
  --words-top: calc(50vh - min(39.5vh, 24.9vw));
}

html, body { margin: 0; height: 100%; overflow: hidden; background: black; }
canvas { position: fixed; inset: 0; width: 100%; height: 100%; touch-action: none; }
.reaching { cursor: grab; }
.holding { cursor: grabbing; }
.pointing { cursor: pointer; }
.aiming { cursor: crosshair; }
.ring, .tags { position: fixed; inset: 0; width: 100%; height: 100%; pointer-events: none; }
.ring circle { fill: none; stroke: white; stroke-width: 0.35; filter: drop-shadow(0 0 0.3px black); }

.tag { stroke: #f6ead0; stroke-width: 0.2; fill: #071019; filter: drop-shadow(0 0 0.3px black); }
.tag.faint { opacity: 0.6; }
.tag .knot { fill: white; stroke: black; }
.tag .arrow { fill: none; stroke: white; stroke-width: 0.35; stroke-linecap: round; stroke-linejoin: round; }
.tag text { font-size: 1.8px; font-weight: 700; text-anchor: middle; dominant-baseline: central; fill: white; stroke: none; }

/* The words lie on the rock and the soil, so they're sized by the picture, and let the pointer through. */
.accounts, .controls, .caption {
  position: fixed;
  margin: 0;
  font-size: var(--words-size);
  color: #cfc8b8;
  text-shadow: 0 0 0.4em black, 0 1px 2px black;
  pointer-events: none;
  user-select: none;
}

.accounts { top: var(--words-top); left: 1.6em; }
.accounts h1 { margin: 0; font-size: 1.9em; font-weight: 400; color: #f6ead0; }
.roles { margin: 0; }

.ledger { display: flex; gap: 1.5em; margin: 0.4em 0 0.6em; }
.ledger div { position: relative; display: flex; flex-direction: column-reverse; min-width: 3.5em; }
.ledger div + div::before { content: "+"; position: absolute; top: 0.1em; left: -1.1em; }
.ledger div:nth-child(2)::before { content: "="; }
.ledger dt { font-size: 0.9em; color: inherit; }
.ledger dd { margin: 0; font-size: 1.2em; line-height: 1.3; font-variant-numeric: tabular-nums; color: #ffd070; }

.controls { --top: var(--words-top); top: var(--top); right: 1.2em; }
.buttons { display: grid; grid-template-columns: auto 11.5em; }
.buttons button { justify-content: start; font-size: inherit; white-space: nowrap; color: #f6ead0; pointer-events: auto; }
.buttons button[aria-pressed="true"] { color: #ffd070; }

/* The four rows are as tall as the pointer would like, unless they'd reach the vine. They have to
   clear the blue cane's top leaf, 30 units above the middle of the window. That ends 13 units to the
   right, and then the teal cane is 10 units lower. Past 48.5, the lime one is 11 lower again. */
@media (min-aspect-ratio: 4001/5000) {
  .buttons button {
    --left: calc(50vw - 21.6em);
    --bottom: calc(
      50vh - 30 * var(--unit)
        + clamp(0px, (var(--left) - 13 * var(--unit)) * 5, 10 * var(--unit))
        + clamp(0px, (var(--left) - 48.5 * var(--unit)) * 5, 11 * var(--unit))
    );
    --room: calc((var(--bottom) - var(--top)) / 4);
    min-height: min(var(--row, 26px), var(--room));
    max-height: var(--room);
    padding-block: 0;
  }
}

@media (pointer: coarse) {
  .buttons { --row: 36px; }
}

/* Three share a row, since a fifth row would reach the top leaves. */
.trio { grid-column: 1 / -1; display: flex; }

.legend { width: fit-content; margin: 0.7em 0.6em 0 auto; padding: 0; list-style: none; font-size: 0.9em; }
.legend li { margin: 0; }
.legend li::before { content: ""; display: inline-block; width: 1.5em; height: 0.5em; margin-right: 0.6em; border-radius: 1em; }
.inward::before { background: #e8902c; }
.outward::before { background: #35a9a0; }
.grafted::before { background: #c9a0f0; }

.caption { inset: auto 1em 0.9em; font-size: clamp(12px, min(1.8vh, 1.15vw), 24px); text-align: center; }
.caption[role="alert"] { bottom: 50%; }

/* The cards lie on the rock: A under the ledger, and B and C on either side of the mouth. */
.gauge {
  position: fixed;
  box-sizing: border-box;
  width: 23.5em;
  padding: 0.2em 0.6em;
  border: 1px solid #f6ead030;
  border-radius: 0.5em;
  font-size: max(10.5px, 1.44 * var(--unit));
  line-height: 1.2;
  color: #cfc8b8;
  background: #071019e6;
}

.gauge-a { left: 1.2em; top: calc(var(--words-top) + 7.5 * var(--words-size)); }
.gauge-b, .gauge-c { bottom: calc(50vh + 28.6 * var(--unit)); }
.gauge-b { right: calc(50vw + 10 * var(--unit)); }
.gauge-c { left: calc(50vw + 10 * var(--unit)); }
.gauge.lone { top: 0.3em; left: calc(50vw - 11.75em); }

.gauge h2, .gauge [role="tablist"] { position: absolute; margin: 0; gap: 0; border: 0; font: inherit; }
.gauge h2 { font-size: 1.3em; font-weight: 700; line-height: 1.35; color: white; }
.gauge [role="tabpanel"] { margin: 0; padding: 0; }
.gauge header { display: flex; align-items: center; padding-left: 1.8em; }
.gauge.lone header { padding-left: 7.5em; }
.gauge button { min-height: 0; height: 1.75em; padding: 0 0.7em; font-size: inherit; color: #f6ead0; }
.gauge .turns { flex: 1; color: #f6ead0; }
.gauge dl { display: grid; grid: auto auto / 7fr 6fr; grid-auto-flow: column; gap: 0 1em; margin: 0; }
.gauge dl div { display: flex; justify-content: space-between; white-space: nowrap; }
.gauge dt { font: inherit; color: inherit; }
.gauge dd { margin: 0; font-variant-numeric: tabular-nums; color: #f6ead0; }
.gauge .up { color: #e8902c; }
.gauge .down { color: #35a9a0; }

.chart { display: block; width: 100%; margin-top: 0.1em; font-size: 9.5px; fill: currentColor; }
.chart rect { fill: currentColor; }
.chart .night { fill: #323a6e; }
.chart rect.night { shape-rendering: crispEdges; }
.chart .rule { stroke: #f6ead038; stroke-width: 0.6; }
.chart .scale { text-anchor: end; }
.chart .time { text-anchor: middle; }
.chart .pinch { fill: white; stroke: white; stroke-width: 0.7; }
.chart .letting_go { fill: #071019; stroke: white; stroke-width: 0.7; }
.chart .graft { fill: #c9a0f0; stroke: #c9a0f0; stroke-width: 0.7; }
.chart .cut { stroke: #ff8a8a; stroke-width: 0.7; }
.chart path.cut { stroke-width: 1.5; }

dialog h2:focus { outline: none; }

/* The buttons stop shrinking in a small window, so they move up to clear the top leaves. */
@media (max-height: 520px), (max-width: 820px) {
  .controls { --top: max(0px, 50vh - 28 * var(--unit) - 7rem); }
  .tag { scale: 1.9; }
  .buttons { border-radius: 0.5em; background: #071019b0; }
}

/* There's no room for a card between the ledger and the buttons. */
@media (max-width: 780px) {
  .gauge.lone { top: auto; bottom: 3.4em; left: 0.3em; }
}

@media (max-width: 480px) {
  .tag { scale: 2.6; }
}

/* A tall window has spare sky above the vine, and spare soil below it. */
@media (max-aspect-ratio: 4/5) {
  .accounts, .controls, .caption { font-size: 14px; }
  .accounts { inset: 0 0 auto; display: grid; justify-items: center; padding: 0.8em; background: #071019b0; }
  .controls { inset: auto 0 5.8em; display: grid; justify-items: center; }
  .buttons { grid-template-columns: auto 9.8em auto; font-size: min(13px, 3.6vw); background: none; }
  /* Three rows share what the legend and the caption leave of the soil below the tubers. */
  .buttons button { padding-inline: 0.4em; min-height: clamp(24px, (50vh - 50 * var(--unit) - 127px) / 3, var(--row, 26px)); }
  .trio { display: contents; }
  #cut-graft { order: 1; }
  .legend { display: grid; grid: auto auto / auto auto; grid-auto-flow: column; column-gap: 1em; margin-inline: 0; }
  .gauge.lone { inset: 128px auto auto calc(50vw - 11.75em); font-size: clamp(10.5px, 1.7vh, 16px); }
}

/* On a short phone there's less to spare. */
@media (max-aspect-ratio: 4/5) and (max-height: 680px) {
  .accounts { padding: 0.2em; }
  .gauge.lone { top: 111px; font-size: 10.5px; }
  .controls { bottom: 5.4em; }
  .buttons button { min-height: 0; height: 24px; }
  .legend { margin-top: 0.3em; }
}

/* With less still, the buttons go below the legend, so that their last row clears the tubers. */
@media (max-aspect-ratio: 4/5) and (max-height: 510px) {
  .legend { order: -1; }
}
