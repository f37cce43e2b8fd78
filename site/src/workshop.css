.workshop {
  display: grid;
  grid-template-columns: minmax(0, 1fr) 21rem;
  align-items: start;
  gap: 1rem;
}

.stage {
  --stage-radius: 1rem;
  --board-room: max(24rem, 100dvh - 15.5rem);
  display: flex;
  flex-direction: column;
  min-height: calc(100dvh - 5.25rem);
  border-radius: var(--stage-radius);
  color: var(--plate-text);

  /* The machine is built on a sheet of pegboard. */
  background:
    radial-gradient(circle, #00000059 1.6px, transparent 2.2px) center / 26px 26px,
    radial-gradient(ellipse at 50% 40%, #1d363c, var(--plate) 75%);
}

.toolbar { display: flex; flex-wrap: wrap; align-items: center; gap: 0.25rem 0.5rem; padding: 0.6rem 0.75rem 0 }

@media (max-width: 980px) {
  .workshop { grid-template-columns: minmax(0, 1fr) }
  .stage { min-height: 0 }
}
