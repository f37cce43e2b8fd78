/* A gauge is centered on its place, and slides aside if it has to, to keep within its room. */
.gauge {
  --room-before: calc((var(--x) - var(--left)) * var(--u));
  --room-after: calc((var(--right) - var(--x)) * var(--u));
  position: absolute;
  left: calc(var(--x) * var(--u));
  top: calc(var(--y) * var(--u));
  translate: min(max(-50%, -1 * var(--room-before)), var(--room-after) - 100%) -50%;
  display: flex;
  align-items: center;
  gap: 0.3em;
  box-sizing: border-box;
  width: max-content;
  min-width: min-content;
  max-width: calc(var(--room-before) + var(--room-after));
  padding: 0.2em 0.2em 0.2em 0.4em;
  border: 1px solid #5d7176;
  border-radius: 0.55em;
  background: #0c171b;
  box-shadow: 0 3px 10px #0008;
  font-size: max(12px, 21 * var(--u));
  line-height: 1.15;
}

.reaches-edge { --room-after: calc((var(--right) - var(--x)) * var(--u) + var(--beside-board) - 1px) }
b { font-family: var(--font-heading); font-size: 1.25em }
.rows { display: grid; gap: 0.15em }

.line {
  display: grid;
  grid-template-columns: auto 1fr;
  align-items: center;
  gap: 0 0.3em;
  min-width: 3.6em;
  min-height: 1.5em;
  padding: 0.1em 0.35em;
  border-radius: 0.35em;
  font: inherit;
  text-align: left;
  white-space: nowrap;
}

/* Short of room, a tick goes under its reading, and a long speed wraps so that it's seen not to fit. */
.reading { display: flex; flex-wrap: wrap; align-items: center; justify-content: space-between; gap: 0 0.3em }
.mark { line-height: 0.8 }
.long { white-space: normal; overflow-wrap: anywhere }

i { font-size: 0.65em; font-style: normal; opacity: 0.5 }
.current i { opacity: 1 }
small { grid-column: 1 / -1; color: inherit; font-size: max(9px, 0.7em) }

/* A reading looks like an enamel plate. A speed that's only the player's own has no plate. */
.given { background: #f3ead2; color: #231a0b }
.rpm { font-weight: 700 }
.agrees { background: #aeeec3 }
.differs, .given.stuck { background: #ffc1b8 }
.free { color: var(--plate-muted); font-size: 0.85em }
.free.current i { color: var(--lever) }
.free.stuck { color: var(--bad) }

button.line { cursor: pointer }
button.line:hover { box-shadow: 0 0 0 2px #7fc8ff88 }
button.line[aria-pressed="true"] { box-shadow: 0 0 0 3px var(--studied) }

/* The look stops forcing a button's colors once it's pressed, and Chromium then mixes the two sets.
   So a row always picks the theme's colors itself. Its edge is a shadow, which takes no room. */
@media (forced-colors: active) {
  .gauge .rows .line { forced-color-adjust: none; border: 0; background: Canvas; color: CanvasText; outline-color: CanvasText }
  .gauge .rows .given { box-shadow: inset 0 0 0 1px CanvasText }
  .gauge .rows .line[aria-pressed="true"] { background: Highlight; color: HighlightText; box-shadow: none }
  .gauge .line i, .gauge .free.current i { color: inherit; opacity: 1 }
  .line:not(.current, [aria-pressed="true"]) i { color: GrayText }
}
