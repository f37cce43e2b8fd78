/* The board is as large as fits, and `--u` is then the size of one of the drawing's units. */
.board {
  --u: calc(100cqw / var(--width));
  position: relative;
  container-type: inline-size;
  width: min(100%, var(--width) * 1px, var(--board-room) * var(--width) / var(--height));
  margin: auto;
  user-select: none;
}

.seat {
  position: absolute;
  left: calc(var(--x) * var(--u));
  top: calc(var(--y) * var(--u));
  translate: -50% -50%;
  display: grid;
  place-items: center;
  width: calc(60 * var(--u));
  height: calc(60 * var(--u));
  min-height: 0;
  padding: 0;
  border-radius: 50%;
  background: none;
  font-weight: 700;
  line-height: 1;
  cursor: pointer;
  scroll-margin-bottom: var(--dock-room, 0);
}

.hub {
  display: grid;
  place-items: center;
  box-sizing: border-box;
  width: max(20px, 35 * var(--u));
  aspect-ratio: 1;
  border-radius: 50%;
  border: 1.5px solid var(--metal);
  background: #0c171b;
  color: white;
  font-size: max(12px, 21 * var(--u));
  transition: box-shadow 0.15s;
}

.vacant .hub {
  width: max(24px, 44 * var(--u));
  border-style: dashed;
  color: var(--metal);
  font-size: max(11px, 19 * var(--u));
}

.seat:hover .hub, .inviting.vacant .hub { box-shadow: 0 0 12px 2px var(--metal) }
.seat:not(.vacant) { touch-action: none }
.seat[aria-pressed="true"] .hub, .seat.aimed .hub { box-shadow: 0 0 0 3px white, 0 0 16px 5px #fff8 }

/* Says whether the seat multiplies or divides, in the equation that's being studied. */
.role {
  position: absolute;
  top: 0;
  right: 0;
  display: grid;
  place-items: center;
  width: 1.1em;
  height: 1.1em;
  border-radius: 50%;
  background: var(--studied);
  color: #06131c;
  font-size: max(11px, 19 * var(--u));
}

.tag {
  position: absolute;
  top: 62%;
  right: 80%;
  display: flex;
  gap: 0.35em;
  padding: 0.2em 0.35em;
  border-radius: 0.4em;
  background: #0c171be6;
  font-size: max(10px, 16 * var(--u));
  white-space: nowrap;
  pointer-events: none;
}

.name { color: var(--metal) }
.jottings { display: flex; gap: 0.3em; color: var(--good) }
.jottings s { color: var(--bad) }
.broken { border-radius: 0.2em; outline: 2px solid var(--bad); outline-offset: 1px }

@media (max-width: 620px) {
  .board { width: min(100%, var(--width) * 0.58px) }
}
