.page { max-width: 110rem; margin: auto; padding: 0 1rem 1rem }
header { display: flex; flex-wrap: wrap; align-items: center; gap: 0.4rem 1rem; min-height: 4.25rem; padding-block: 0.4rem }
h1 { flex: 1; margin: 0; font-size: 1.7rem; white-space: nowrap }

.workshop {
  display: grid;
  grid-template-columns: minmax(0, 1fr) 21rem;
  align-items: start;
  gap: 1rem;
}

.stage {
  --board-room: max(24rem, 100dvh - 16.5rem);
  container-type: inline-size;
  display: flex;
  flex-direction: column;
  min-height: calc(100dvh - 5.25rem);
  border-radius: 1rem;
  color: var(--plate-text);

  /* The machine is built on a sheet of pegboard. */
  background:
    radial-gradient(circle, #00000059 1.6px, transparent 2.2px) center / 26px 26px,
    radial-gradient(ellipse at 50% 40%, #1d363c, var(--plate) 75%);
}

/* The board makes way for a notice, so that the tray stays in the window. */
.stage:has(:global(.notice)) { --board-room: max(24rem, 100dvh - 19.5rem) }

.toolbar { display: flex; flex-wrap: wrap; align-items: center; gap: 0.25rem 0.5rem; padding: 0.6rem 0.75rem 0 }

/* The chart goes above the board, and leaves room in the window for the toolbar and the dock. */
.floor {
  --least-cell: 1.625rem;
  --chart-width: calc(100cqw - 0.75rem);
  --chart-height: max(12rem, 100dvh - 11rem);
  display: flex;
  flex: 1;
  flex-direction: column;
}

.board-space { container-type: inline-size; display: flex; flex: 1 }

/* On a small board, the tallest gauge stands a little above the top. */
.charted .board-space { margin-top: 0.375rem }

/* With room for both, the board stands upright beside the whole chart. */
@media (min-width: 1270px) {
  .charted {
    --least-cell: 1.4375rem;
    --chart-width: calc(100cqw - 20.5rem);
    --chart-height: max(33.375rem, 100dvh - 16.5rem);
    display: grid;
    grid-template: auto 1fr / minmax(0, 1fr) minmax(50%, auto);
    padding-right: 0.375rem;
  }

  .charted .board-space { grid-area: 1 / 1 / 3; margin-top: 0 }
  .charted :global(.report) { contain: inline-size }

  /* Labels need the board to be drawn at this scale or more. */
  .charted :global(.board) { --board-room: max(0.435px * var(--height), 100dvh - 14.25rem) }
}

.dock { border-radius: 0 0 1rem 1rem; background: #0b171b; box-shadow: inset 0 1px #ffffff1c }
.reminder { display: none; padding: 0.4rem 0.4rem 0; font-size: 0.8rem }

/* The cards stay where they are when a tall board is scrolled. */
aside { position: sticky; top: 4.25rem; display: grid; gap: 0.75rem; max-height: calc(100dvh - 5.25rem); overflow-y: auto }

@media (max-width: 980px) {
  .workshop { grid-template-columns: minmax(0, 1fr) }
  .stage { min-height: 0 }
  .dock { position: sticky; bottom: 0; z-index: 2 }
  .reminder { display: block }
  .floor { --chart-height: max(12rem, 100dvh - 22rem) }
  aside { position: static; max-height: none }

  /* The dock floats over the board here, so the browser is to leave room for the tallest dock under
     a seat or a reading that takes the focus. sight.stet uncovers all else that Tab reaches. */
  .board-space :global(button) { scroll-margin-bottom: 15rem }
}

@media (max-width: 620px) {
  .page { padding-inline: 0.4rem }
  h1 { font-size: 1.4rem }
  .floor { --chart-height: max(12rem, 100dvh - 25rem) }
}

/* In a window this low, the dock would cover most of the chart. */
@media (max-width: 980px) and (max-height: 37rem) {
  .floor { --chart-height: max(12rem, 100dvh - 4rem) }
  .charted + .dock { position: static }
}
