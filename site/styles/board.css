/* The board's sizes come from layout.stet, in the SVG's units. One of those is --unit wide. */
.board {
  position: relative;
  container-type: inline-size;
  width: min(100%, max(700px, (100dvh - 190px) * var(--width) / var(--height)));
  aspect-ratio: var(--width) / var(--height);
  margin: auto;
  user-select: none;
  --unit: calc(100cqw / var(--width));
}

.board.narrow { width: min(100%, max(340px, (100dvh - 200px) * var(--width) / var(--height))) }

/* A high-contrast theme would drop the fills and rings that show the board's state. They need a dark
   wall behind them, which reaches a little past the outer panels. */
@media (forced-colors: active) {
  .board { forced-color-adjust: none; background: var(--wall); box-shadow: 0 0 0 8px var(--wall) }
  .letter, .socket { border: none } /* Stet's look would give each a ring like the cursor's. */
}

.panel {
  position: absolute;
  left: calc(var(--x) * var(--unit));
  top: calc(var(--y) * var(--unit));
  display: grid;
  grid-template: 30% 1fr / minmax(0, 1fr);
  width: calc(var(--panel-width) * var(--unit));
  height: calc(var(--panel-height) * var(--unit));
  padding: 0 calc(var(--padding) * var(--unit)) calc(var(--lane-gap) * 3 * var(--unit));
  border-radius: calc(7 * var(--unit));
  font: 700 calc(14 * var(--unit)) / 1 var(--font-label);
  background: linear-gradient(#303b47, #222b35);
  box-shadow: inset 0 1px #ffffff22, inset 0 0 0 1px #ffffff0d, 0 4px 12px #0008;
  transition: box-shadow 0.25s;
}

.narrow .panel { font-size: calc(11 * var(--unit)) }

.panel header { display: flex; align-items: center; gap: 0.35em; padding: 0 0.25em; white-space: nowrap }
.panel.left header { color: var(--hue) }
.panel .name { margin-right: auto; color: var(--dim-ink) }

.share {
  display: inline-flex;
  align-items: center;
  gap: 0.25em;
  padding: 0.2em 0.4em;
  border-radius: 1em;
  color: var(--hue);
  background: #0006;
}

.letters { display: grid; grid-auto-flow: column; grid-auto-columns: 1fr; min-height: 0 }

.letter, .socket {
  position: relative;
  display: grid;
  place-items: center;
  width: auto;
  min-width: 0;
  min-height: 0;
  padding: 0;
  touch-action: manipulation;
  margin: 0 calc(var(--pitch) * 0.045 * var(--unit));
  border-radius: calc(5 * var(--unit));
  font: 700 calc(32 * var(--unit)) / 1 var(--font-label);
  transition: background-color 0.2s, color 0.2s, box-shadow 0.2s, opacity 0.2s;
}

.narrow :is(.letter, .socket) { font-size: calc(22 * var(--unit)) }

/* A letter on the left is bright if it might go to the chosen panel. */
.letter {
  color: color-mix(in oklab, var(--hue) 55%, white);
  background: color-mix(in oklab, var(--hue) 20%, #1c242d);
  box-shadow: inset 0 -2px #0003;
}

.letter.offered { color: #171c22; background: color-mix(in oklab, var(--hue) 60%, #f6f1e4) }
.letter.offered:hover { background: color-mix(in oklab, var(--hue) 35%, white) }
.letter.taken { color: var(--hue); background: #10151b; box-shadow: inset 0 0 0 2px var(--hue) }
.letter.taken:hover { background: #10151b }
.letter.known { color: #8693a0; background: #1a212a; box-shadow: none }
.won .letter { color: var(--hue); background: color-mix(in oklab, var(--hue) 16%, #161d26); transition-duration: 1.2s }

.letter small {
  position: absolute;
  top: 0.25em;
  right: 0.3em;
  font-size: 0.38em;
  color: var(--hue);
}

.narrow .letter small { top: 0.15em; right: 0.15em }

/* A traced letter has a bare number at its top right. One that's only pencilled has a tab at its left. */
.letter .used {
  position: absolute;
  top: -0.3em;
  left: -0.15em;
  padding: 0.1em 0.3em;
  border-radius: 0.6em;
  font-size: 0.44em;
  color: #10151b;
  background: #fff;
  box-shadow: 0 0 0 1.5px #10151b;
}

.sends { margin-left: auto; font: 500 1em / 1 var(--font-sans) }

.socket {
  color: var(--hue, var(--ink));
  background: #0b0f14;
  box-shadow: inset 0 2px 5px #000, 0 1px #ffffff1a;
}

.socket.known { color: #171c22; background: color-mix(in oklab, var(--hue) 60%, #f6f1e4); box-shadow: none }
.socket.cursor { outline: none; box-shadow: inset 0 0 0 2px var(--ink) }

.socket.cursor:empty::after {
  content: "";
  width: 45%;
  height: 3px;
  margin-top: 0.7em;
  background: var(--ink);
  animation: blink 1.1s steps(1) infinite;
}

.probing :is(.letter, .socket):not(.known) { cursor: crosshair; outline: 2px dashed #ffd98a99; outline-offset: 0 }
.probing :is(.letter, .socket):not(.known):is(:hover, :focus-visible) { outline: 3px solid var(--probe) }

.lamp { width: 0.7em; height: 0.7em; border-radius: 50%; background: #0b0f14; box-shadow: 0 1px #ffffff22 }

/* A phone moves a tap to the nearest thing that seems to respond. The hover makes the header one, or
   a finger on it would press the socket below. */
.panel.right:not(.lit) { cursor: pointer }
.panel.right:not(.lit) header:hover .name { color: var(--ink) }

.panel.chosen { box-shadow: 0 0 0 2px #cfd9e3, 0 4px 18px #000a }
.panel:focus-visible { outline: none } /* The chosen panel has a ring of its own. */
.chosen .name { color: var(--ink) }
.panel.faulty { box-shadow: 0 0 0 2px var(--alarm), 0 4px 18px #000a; animation: shake 0.3s }
.faulty .lamp { background: var(--alarm); box-shadow: 0 0 8px var(--alarm) }

.panel.lit { box-shadow: 0 0 0 1px var(--lamp), 0 0 28px #5cf2a540 }
.lit .lamp { background: var(--lamp); box-shadow: 0 0 10px 2px var(--lamp) }

.lit .socket {
  color: #06281a;
  background: linear-gradient(#c9ffe4, var(--lamp));
  box-shadow: 0 0 14px #5cf2a577;
  cursor: default;
  animation: power-on 0.5s calc(var(--place) * 70ms) backwards;
}

/* With the power off, the board is taped off and seen by a work light. */
.board.unpowered::before {
  content: "";
  position: absolute;
  inset: -12px -10px -4px;
  border-radius: 6px;
  background:
    repeating-linear-gradient(135deg, var(--caution) 0 9px, #16120a 9px 18px) top / 100% 5px no-repeat,
    repeating-linear-gradient(135deg, var(--caution) 0 9px, #16120a 9px 18px) bottom / 100% 5px no-repeat,
    #0a0805;
}

.board.unpowered.narrow::before { inset: -7px -4px -4px }
.unpowered .panel { background: linear-gradient(#3a3122, #282116) }

/* A tick or a cross takes the lamp's place. */
.verdict { flex: none; width: 1.3em; height: 1.3em; margin-inline: -0.3em; stroke-width: 4 }
.verdict.fits { color: var(--ink) }
.verdict.misfit { color: var(--alarm) }
.unpowered.narrow .share { gap: 0.1em; padding-inline: 0.2em } /* Three must fit beside it. */

.clash-tag {
  position: absolute;
  z-index: 1;
  top: -0.9em;
  left: 2.4em;
  padding: 0.15em 0.45em;
  border-radius: 0.3em;
  color: #241a03;
  background: var(--caution);
  text-transform: uppercase;
}

@keyframes blink { 50% { opacity: 0 } }
@keyframes shake { 25% { translate: -4px } 75% { translate: 4px } }
@keyframes power-on { 0%, 40% { filter: brightness(0.35) } 20%, 60% { filter: brightness(1.4) } }

@media (prefers-reduced-motion) {
  .board *, .board *::after { animation: none !important }
}

.cables { position: absolute; inset: 0; width: 100%; height: 100%; overflow: visible; pointer-events: none }
.cables path { fill: none; stroke-linecap: round; stroke-linejoin: round }
.outline { stroke: #090c10; stroke-width: calc(var(--lane-gap) * 1.25px) }
.wire { stroke: var(--hue); stroke-width: calc(var(--lane-gap) * 0.75px); transition: stroke 0.25s }
.gloss { stroke: #fff; stroke-opacity: 0.3; stroke-width: calc(var(--lane-gap) * 0.18px); translate: 0 -0.7px }
.plug { fill: var(--hue); stroke: #090c10; stroke-width: 2 }
.tie { stroke: #dfe5ea; stroke-width: calc(var(--lane-gap) * 0.5px); stroke-linecap: round }
.collar rect { fill: #46525f; stroke: #090c10; stroke-width: 1.5 }
.collar text { fill: #b5c1cd; font: 700 15px var(--font-label); text-anchor: middle }
.tag circle { fill: #10151b; stroke: var(--hue); stroke-width: calc(var(--lane-gap) * 0.4px) }
.tag text { fill: var(--ink); font: 700 calc(var(--lane-gap) * 2.9px) var(--font-label); text-anchor: middle }

/* The bundles for the other panels are dimmed. They stay opaque, so that they still lie in a heap. */
.aside .wire { stroke: color-mix(in oklab, var(--hue) 60%, #151c24) }
.aside .gloss { stroke-opacity: 0.1 }
.aside .tie { stroke: #76828e }
.tag.aside circle { stroke: color-mix(in oklab, var(--hue) 55%, #151c24) }
.tag.aside text { fill: var(--dim-ink) }

/* A signal runs along each traced cable, and along all of them once the job is done. */
.signal {
  stroke: #fff;
  stroke-width: calc(var(--lane-gap) * 0.5px);
  stroke-dasharray: 3 130;
  stroke-dashoffset: 5;
}

.traced .outline { stroke: #fff; stroke-width: calc(var(--lane-gap) * 1.2px) }
.traced .signal { animation: signal 2.6s linear infinite }
.combed:not(.aside) .signal { animation: signal 3s calc(var(--place) * 0.37s) linear infinite }
.combed.aside .wire { stroke: color-mix(in oklab, var(--hue) 55%, #151c24) }

@keyframes signal { to { stroke-dashoffset: -125 } }
