@import "stet/look";
@palette { color: #e8a832 }

:root {
  --font-heading: "Iowan Old Style", Palatino, Georgia, serif;
  --unit: min(100vw / 168, 100vh / 106); /* One of the world's units. */
  --words-size: clamp(11px, min(1.6vh, 1vw), 22px);
  --words-top: calc(50vh - min(39.5vh, 24.9vw)); /* Just below the ground, some 42 units above the middle. */
}

html, body { margin: 0; height: 100%; overflow: hidden; background: black; }
canvas { position: fixed; inset: 0; width: 100%; height: 100%; touch-action: none; }
.reaching { cursor: grab; }
.holding { cursor: grabbing; }
.pointing { cursor: pointer; }
.aiming { cursor: crosshair; }
.ring, .tags { position: fixed; inset: 0; width: 100%; height: 100%; pointer-events: none; }
.ring circle { fill: none; stroke: white; stroke-width: 0.35; filter: drop-shadow(0 0 0.3px black); }

.tag { stroke: #f6ead0; stroke-width: 0.2; fill: #071019; filter: drop-shadow(0 0 0.3px black); }
.tag.faint { opacity: 0.6; }
.tag .knot { fill: white; stroke: black; }
.tag .arrow { fill: none; stroke: white; stroke-width: 0.35; stroke-linecap: round; stroke-linejoin: round; }
.tag text { font-size: 1.8px; font-weight: 700; text-anchor: middle; dominant-baseline: central; fill: white; stroke: none; }

/* Tags shrink with the picture, so a small window enlarges them. */
@media (height <= 520px), (width <= 820px) { .tag { scale: 1.9; } }
@media (width <= 480px) { .tag { scale: 2.6; } }

/* The words lie on the rock and the soil, so they're sized by the picture, and let the pointer through. */
.accounts, .controls, .caption {
  position: fixed;
  margin: 0;
  font-size: var(--words-size);
  color: #cfc8b8;
  text-shadow: 0 0 0.4em black, 0 1px 2px black;
  pointer-events: none;
  user-select: none;
}

.accounts h1 { margin: 0; font-size: 1.9em; font-weight: 400; color: #f6ead0; }
.roles { margin: 0; }

.ledger { display: flex; gap: 1.5em; margin: 0.4em 0 0.6em; }
.ledger div { position: relative; display: flex; flex-direction: column-reverse; min-width: 3.5em; }
.ledger div + div::before { content: "+"; position: absolute; top: 0.1em; left: -1.1em; }
.ledger div:nth-child(2)::before { content: "="; }
.ledger dt { font-size: 0.9em; color: inherit; }
.ledger dd { margin: 0; font-size: 1.2em; line-height: 1.3; font-variant-numeric: tabular-nums; color: #ffd070; }

/* A button is as tall as the pointer would like, unless its row has less room. This is the only rule
   that sets its height, and each layout at the end of this file says what --row-room is. */
.buttons { --row-liked: 26px; display: grid; }
@media (pointer: coarse) { .buttons { --row-liked: 36px; } }

.buttons button {
  min-height: min(var(--row-liked), var(--row-room));
  max-height: var(--row-room);
  padding-block: 0;
  justify-content: start;
  font-size: inherit;
  white-space: nowrap;
  color: #f6ead0;
  pointer-events: auto;
}

.buttons button[aria-pressed="true"] { color: #ffd070; }

.legend { width: fit-content; margin: 0.7em 0.6em 0 auto; padding: 0; list-style: none; font-size: 0.9em; }
.legend li { margin: 0; }
.legend li::before { content: ""; display: inline-block; width: 1.5em; height: 0.5em; margin-right: 0.6em; border-radius: 1em; }
.inward::before { background: #e8902c; }
.outward::before { background: #35a9a0; }
.grafted::before { background: #c9a0f0; }

.caption { inset: auto 1em 0.9em; font-size: clamp(12px, min(1.8vh, 1.15vw), 24px); text-align: center; }
.caption[role="alert"] { bottom: 50%; }

/* The cards lie on the rock: A under the ledger, and B and C on either side of the mouth. In a window
   that has no room for three, cards.stet shows a lone one, and the layouts below place that. */
.gauge {
  --card-width: 23.5em;
  --card-centered: calc(50vw - var(--card-width) / 2);
  position: fixed;
  box-sizing: border-box;
  width: var(--card-width);
  padding: 0.2em 0.6em;
  border: 1px solid #f6ead030;
  border-radius: 0.5em;
  font-size: max(10.5px, 1.44 * var(--unit));
  line-height: 1.2;
  color: #cfc8b8;
  background: #071019e6;
}

.gauge-a { left: 1.2em; top: calc(var(--words-top) + 7.5 * var(--words-size)); }
.gauge-b, .gauge-c { bottom: calc(50vh + 28.6 * var(--unit)); }
.gauge-b { right: calc(50vw + 10 * var(--unit)); }
.gauge-c { left: calc(50vw + 10 * var(--unit)); }

.gauge h2, .gauge [role="tablist"] { position: absolute; margin: 0; gap: 0; border: 0; font: inherit; }
.gauge h2 { font-size: 1.3em; font-weight: 700; line-height: 1.35; color: white; }
.gauge [role="tabpanel"] { margin: 0; padding: 0; }
.gauge header { display: flex; align-items: center; padding-left: 1.8em; }
.gauge.lone header { padding-left: 7.5em; }
.gauge button { min-height: 0; height: 1.75em; padding: 0 0.7em; font-size: inherit; color: #f6ead0; }
.gauge .turns { flex: 1; color: #f6ead0; }
.gauge dl { display: grid; grid: auto auto / 7fr 6fr; grid-auto-flow: column; gap: 0 1em; margin: 0; }
.gauge dl div { display: flex; justify-content: space-between; white-space: nowrap; }
.gauge dt { font: inherit; color: inherit; }
.gauge dd { margin: 0; font-variant-numeric: tabular-nums; color: #f6ead0; }
.gauge .up { color: #e8902c; }
.gauge .down { color: #35a9a0; }

.chart { display: block; width: 100%; margin-top: 0.1em; font-size: 9.5px; fill: currentColor; }
.chart rect { fill: currentColor; }
.chart .night { fill: #323a6e; }
.chart rect.night { shape-rendering: crispEdges; }
.chart .rule { stroke: #f6ead038; stroke-width: 0.6; }
.chart .scale { text-anchor: end; }
.chart .time { text-anchor: middle; }
.chart .pinch { fill: white; stroke: white; stroke-width: 0.7; }
.chart .letting_go { fill: #071019; stroke: white; stroke-width: 0.7; }
.chart .graft { fill: #c9a0f0; stroke: #c9a0f0; stroke-width: 0.7; }
.chart .cut { stroke: #ff8a8a; stroke-width: 0.7; }
.chart path.cut { stroke-width: 1.5; }

dialog h2:focus { outline: none; }

/* LAYOUTS

   The picture is centered, so a window's shape decides where there's room beside the vine. Each window
   gets just one of these two layouts, and then any of its variants that fit. layout.tests checks them.

   Wide, over 4:5           The ledger and four rows of buttons lie on the rock, at the upper corners.
     small                  The buttons move up.
     narrow                 The lone card moves to the lower left.
   Tall, 4:5 or under       The ledger is above the vine, and three rows of buttons are below it.
     short                  All of that is packed closer.
     very short             The buttons and the legend change places. */

@media (aspect-ratio > 4/5) {
  .accounts { top: var(--words-top); left: 1.6em; }
  .controls { --buttons-top: var(--words-top); top: var(--buttons-top); right: 1.2em; }
  .gauge.lone { top: 0.3em; left: var(--card-centered); }

  /* The rows share the height between their top and the leaves below them. The further right the
     buttons begin, the lower those leaves are. The blue cane's top leaf is 30 units above the middle of
     the window. That ends 13 units to the right, and then the teal cane is 10 units lower. Past 48.5,
     the lime one is 11 lower again. Each of those steps is a slope of 5 to 1. */
  .buttons {
    --buttons-left: calc(50vw - 21.6em); /* From the middle. They're 20.4em wide, and 1.2em from the edge. */
    --blue-top: calc(50vh - 30 * var(--unit));
    --down-to-teal: clamp(0px, (var(--buttons-left) - 13 * var(--unit)) * 5, 10 * var(--unit));
    --down-to-lime: clamp(0px, (var(--buttons-left) - 48.5 * var(--unit)) * 5, 11 * var(--unit));
    --leaves-top: calc(var(--blue-top) + var(--down-to-teal) + var(--down-to-lime));
    --row-room: calc((var(--leaves-top) - var(--buttons-top)) / 4);
    grid-template-columns: auto 11.5em;
  }

  /* Three share a row, since a fifth row would reach the top leaves. */
  .trio { grid-column: 1 / -1; display: flex; }

  /* Small. The words stop shrinking with the picture here, so the buttons begin 7rem above the top
     leaves, which is room for four rows. That can be in the sky, so they get a dark backing. */
  @media (height <= 520px), (width <= 820px) {
    .controls { --buttons-top: max(0px, 50vh - 28 * var(--unit) - 7rem); }
    .buttons { border-radius: 0.5em; background: #071019b0; }
  }

  /* Narrow. There's no room for a card between the ledger and the buttons. */
  @media (width <= 780px) {
    .gauge.lone { top: auto; bottom: 3.4em; left: 0.3em; }
  }
}

@media (aspect-ratio <= 4/5) {
  .accounts, .controls, .caption { font-size: 14px; }
  .accounts { inset: 0 0 auto; display: grid; justify-items: center; padding: 0.8em; background: #071019b0; }
  .controls { inset: auto 0 5.8em; display: grid; justify-items: center; } /* The caption is below. */
  .legend { display: grid; grid: auto auto / auto auto; grid-auto-flow: column; column-gap: 1em; margin-inline: 0; }

  /* The card is just under the ledger, which is 126px tall. */
  .gauge.lone { top: 128px; left: var(--card-centered); font-size: clamp(10.5px, 1.7vh, 16px); }

  /* The rows share the soil that's below the vine, which ends 50 units below the middle of the window.
     They never get less than 24px each, even if they then lie over the roots. */
  .buttons {
    --row-least: 24px;
    --below-buttons: 127px; /* The legend takes 45px with its margin, and the caption's 5.8em are 82. */
    --row-room: max(var(--row-least), (50vh - 50 * var(--unit) - var(--below-buttons)) / 3);
    grid-template-columns: auto 9.8em auto;
    font-size: min(13px, 3.6vw);
  }

  .buttons button { padding-inline: 0.4em; }
  .trio { display: contents; }
  #cut-graft { order: 1; } /* It goes in the last row, which is the furthest from the vine. */

  /* Short. The ledger is then 109px tall. */
  @media (height <= 680px) {
    .accounts { padding: 0.2em; }
    .gauge.lone { top: 111px; font-size: 10.5px; }
    .controls { bottom: 5.4em; }
    .buttons { --row-room: var(--row-least); }
    .legend { margin-top: 0.3em; }
  }

  /* Very short. The buttons go below the legend, so that their last row clears the tubers. */
  @media (height <= 510px) {
    .legend { order: -1; }
  }
}
