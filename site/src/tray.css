.tray {
  display: grid;
  grid-template-columns: repeat(var(--count), minmax(0, 4rem));
  justify-content: center;
  gap: 0 2px;
  padding: 0.5rem;
  user-select: none;
}

.stock {
  position: relative;
  display: grid;
  justify-items: center;
  gap: 0;
  padding: 0.25rem 1px;
  border-radius: 0.6rem;
  color: var(--plate-muted);
  cursor: grab;
  touch-action: none;
}

.unlikely { opacity: 0.35 }
.stock:hover { background: #ffffff14 }
.stock[aria-pressed="true"] { background: #ffffff24; box-shadow: inset 0 0 0 2px white }
.stock small { color: inherit; font-size: 0.8rem; white-space: nowrap }

svg { width: 100%; max-width: 3.4rem; height: auto }
path { fill: #cfd9d8 }
text { fill: #0b171b; font-size: 16px; font-weight: 700; text-anchor: middle }
.used path { fill: #2a3c42 }
.used text { fill: var(--plate-muted) }

.carried {
  position: fixed;
  z-index: 10;
  width: 3.4rem;
  translate: -50% -50%;
  opacity: 0.85;
  filter: drop-shadow(0 4px 6px #000a);
  pointer-events: none;
}

.badges { --pin-size: 12px; position: absolute; top: 0; right: 0; display: flex; align-items: center }

.where {
  padding: 0 0.25em;
  border-radius: 0.4em;
  background: #46595f;
  color: white;
  font-size: 0.68rem;
  font-weight: 700;
  line-height: 1.2;
}

@media (max-width: 1180px) {
  .tray { grid-template-columns: repeat(var(--per-row), minmax(0, 4rem)) }
  svg { max-width: 2.8rem }
}

@media (max-width: 620px) {
  .tray { padding: 0.25rem }
  .stock { padding-block: 0.5rem 0.15rem }
  svg { max-width: 2.6rem }
  text { font-size: 20px; translate: 0 1.5px }
  .stock small { font-size: 0.68rem }
  .pinned { --pin-size: 9px }
  .pinned .where { padding-inline: 0.1em }
}

/* Forced colors have no shadows, and the outline is kept for the focus. */
@media (forced-colors: active) {
  .stock { forced-color-adjust: auto }
  .stock[aria-pressed="true"]::before { content: ""; position: absolute; inset: 0; border: 3px solid Highlight; border-radius: inherit }
}
