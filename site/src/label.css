/* The room is given in the board's units, and placed from the center of its seat. */
.room {
  position: absolute;
  top: calc(50% + (var(--top) - var(--y)) * var(--u));
  right: calc(50% + var(--hub-width) / 2 + 0.5px);
  left: calc(50% + (var(--left) - var(--x)) * var(--u));
  display: flex;
  justify-content: end;
  height: calc((var(--bottom) - var(--top)) * var(--u));
  pointer-events: none;
}

.reaches-edge { left: calc(50% - var(--x) * var(--u) - var(--beside-board) + 1px) }
.anchor-top { align-items: start }
.anchor-middle { align-items: center }
.anchor-bottom { align-items: end }

.tag {
  padding: 0.1em 0.3em;
  border-radius: 0.4em;
  background: #0c171be6;
  font-size: max(10px, 16 * var(--u));
  text-align: right;
  white-space: normal;
}

.name { color: var(--metal) }
.jottings { color: var(--good) }
.jottings s { color: var(--bad) }
.more { color: var(--plate-text) }
.broken { outline: 2px solid var(--bad); outline-offset: -1px }
