/* The room is given in the board's units, and placed from the center of its seat. */
.room {
  position: absolute;
  top: calc(50% + (var(--top) - var(--y)) * var(--u));
  right: calc(50% + var(--hub-width) / 2 + 0.5px);
  left: calc(50% + (var(--left) - var(--x)) * var(--u));
  display: flex;
  justify-content: end;
  height: calc((var(--bottom) - var(--top)) * var(--u));
  pointer-events: none;
}

.reaches-edge { left: calc(50% - var(--x) * var(--u) - var(--beside-board) + 1px) }
.anchor-top { align-items: start }
.anchor-middle { align-items: center }
.anchor-bottom { align-items: end }

.tag {
  padding: 0.1em;
  border-radius: 0.4em;
  background: #0c171be6;
  font-size: max(10px, 16 * var(--u));
  text-align: right;
  white-space: normal;
}

/* A part has a patch of its own, so that "2" and "B2" don't read as one. What the seat lacks is
   struck out instead, which takes less room. */
.name, .has, .shortlist { padding-inline: 0.15em; border-radius: 0.25em }
.name { background: var(--metal); color: #1c1406 }
.has { background: #17532f; color: #c9f7d8 }
.shortlist { display: inline-block; padding-top: 1px; background: #dcebee; color: #0b171b }
s { color: var(--bad) }
.more { color: var(--plate-text) }
.broken { outline: 2px solid var(--bad); outline-offset: -1px }
