/* The board is as large as fits the panel, and `--u` is then the size of one of the drawing's units. */
.board {
  --u: min(100cqw / var(--width), 1px, var(--board-room) / var(--height));
  --beside-board: calc((100cqw - var(--width) * var(--u)) / 2);
  position: relative;
  width: calc(var(--width) * var(--u));
  margin: auto;
  user-select: none;
}

.seat {
  --hub-width: max(20px, 35 * var(--u));
  position: absolute;
  left: calc(var(--x) * var(--u));
  top: calc(var(--y) * var(--u));
  translate: -50% -50%;
  display: grid;
  place-items: center;
  width: calc(60 * var(--u));
  height: calc(60 * var(--u));
  min-height: 0;
  padding: 0;
  border-radius: 50%;
  background: none;
  font-weight: 700;
  line-height: 1;
  cursor: pointer;
}

.hub {
  display: grid;
  place-items: center;
  box-sizing: border-box;
  width: var(--hub-width);
  aspect-ratio: 1;
  border-radius: 50%;
  border: 1.5px solid var(--metal);
  background: #0c171b;
  color: white;
  font-size: max(12px, 21 * var(--u));
  transition: box-shadow 0.15s;
}

.vacant { --hub-width: max(24px, 44 * var(--u)) }

.vacant .hub {
  border-style: dashed;
  color: var(--metal);
  font-size: max(11px, 19 * var(--u));
}

.seat:hover .hub, .inviting.vacant .hub { box-shadow: 0 0 12px 2px var(--metal) }
.seat:not(.vacant) { touch-action: none }
.seat[aria-pressed="true"] .hub, .seat.aimed .hub { box-shadow: 0 0 0 3px white, 0 0 16px 5px #fff8 }

/* A pin stands on its hub, in the gap that's left by the gauge, the labels and the seat before. */
.seat :global(.pin) {
  --pin-size: max(9px, 19 * var(--u));
  position: absolute;
  bottom: calc(50% + var(--hub-width) / 2 + 0.1px);
  left: calc(50% - 0.65 * var(--pin-size));
}

/* Says whether the seat multiplies or divides, in the equation that's being studied. */
.role {
  position: absolute;
  top: 0;
  right: 0;
  display: grid;
  place-items: center;
  width: 1.1em;
  height: 1.1em;
  border-radius: 50%;
  background: var(--studied);
  color: #06131c;
  font-size: max(11px, 19 * var(--u));
}

@media (max-width: 620px) {
  .board { --u: min(100cqw / var(--width), 0.58px) }
}

/* Forced colors have no shadows, and a chosen seat's label keeps to them like any other. */
@media (forced-colors: active) {
  .seat { forced-color-adjust: auto }
  .seat[aria-pressed="true"] .hub, .seat.aimed .hub { outline: 4px solid Highlight }
}
