.lever {
  gap: 0.4rem;
  width: 10.2rem;
  padding-inline: 0.5rem 0.7rem;
  border: 1px solid var(--lever);
  background: #c3a6ff1f;
  color: var(--plate-text);
  white-space: nowrap;
}

.lever span { flex: 1; text-align: left }
.lever i { color: var(--lever); font-size: 0.75em; font-style: normal }
.lever svg { flex: none; width: 2rem; height: 2rem; overflow: visible }
.mount { fill: #9db0b3 }
.arm { rotate: -32deg; transform-origin: 5px 17px; transition: rotate 0.3s ease-in-out }
.down .arm { rotate: 32deg }
.arm path { stroke: #d3dcdc; stroke-width: 3 }
.arm circle { fill: var(--lever) }

.crank, .chart-switch { width: 5.6rem; border: 1px solid #5d7176; background: #ffffff0d; color: var(--plate-text) }
.chart-switch[aria-expanded="true"] { border-color: var(--plate-text); background: #ffffff30 }
.history { display: flex; margin-left: auto }
.history button { color: var(--plate-text) }

@media (max-width: 620px) {
  .lever { width: 8.6rem; padding-inline: 0.3rem 0.5rem; gap: 0.2rem; font-size: 0.85rem }
  .crank, .chart-switch { width: 5rem; padding: 0; font-size: 0.85rem }
}
