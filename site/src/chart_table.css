table { width: auto; margin: 0; border-collapse: separate; border-spacing: 0; font-size: calc(var(--cell) * 0.52); user-select: none }
th, td { padding: 0; border: 0; font-size: inherit; line-height: 1; text-align: center; vertical-align: middle }
th { color: var(--foreground); font-weight: 700 }

.heading-one_open { background: #ffe45c; color: #231a0b }
.heading-none_open { background: #c62f1e; color: white }

td > * {
  display: grid;
  place-items: center;
  box-sizing: border-box;
  width: var(--cell);
  height: var(--cell);
  min-height: 0;
  padding: 0;
  border: 1px solid transparent;
  border-radius: 4px;
  background-clip: padding-box;
  font: inherit;
  outline-offset: -2px;
  scroll-margin: 1px;
}

td > span { position: relative }
td > button:hover { border-color: var(--foreground) }
.whole-row > * { color: var(--muted-foreground); font-size: 1.15em }

/* The four kinds differ in shape as well as in color: a disk, a cross, bare figures and a tile. */
.kind-fitted { border-radius: 50%; background-color: var(--metal); color: #1c1406; font-weight: 700; opacity: 1; cursor: default }
.kind-out { color: light-dark(#b4afa6, #4a5d62) }
.kind-open { background-color: light-dark(#dcebee, #35555e); color: light-dark(#0b171b, white); font-weight: 600 }

.kind-crossed {
  --stroke: transparent calc(50% - 1px), light-dark(#ec8a7d, #c9594c) 50%, transparent calc(50% + 1px);
  background:
    linear-gradient(45deg, var(--stroke)) center / 70% 70% no-repeat,
    linear-gradient(-45deg, var(--stroke)) center / 70% 70% no-repeat;
  color: light-dark(#7c766d, #75898d);
}

/* It scrolls within itself, under its headings. The workshop says how much room it has. */
.chart {
  --fitting-cell: min((var(--chart-width) - 4px) / (var(--count) + 2.25), (var(--chart-height) - 4px) / (var(--count) + 1));
  --cell: clamp(var(--least-cell), var(--fitting-cell), 2.25rem);
  --ground: #0c171b;
  isolation: isolate;
  place-self: center;
  max-width: var(--chart-width);
  max-height: var(--chart-height);
  overflow: auto;
  border-radius: 0.4rem;
  background: var(--ground);
  scroll-padding: var(--cell) 0 0 calc(2.25 * var(--cell));
}

.chart :is(th, .corner, .whole-row) { position: sticky; z-index: 1 }
.chart :is(.heading-plain, .corner, .whole-row) { background: var(--ground) }
.chart thead th { top: 0; height: var(--cell) }
.chart tbody th { left: 0; min-width: calc(1.25 * var(--cell)) }
.chart tbody .heading-plain { color: var(--metal) }
.chart .whole-row { left: calc(1.25 * var(--cell)); min-width: var(--cell) }
.chart .corner { top: 0; left: 0; z-index: 2 }

/* A line goes above each shaft's first seat. */
.chart .metal-0 > * { box-shadow: inset 0 1px #5d7176 }

/* The card is too narrow for a whole row, so there it wraps. */
.lone { --cell: 1.56rem }
.lone tr { display: grid; grid-template-columns: repeat(auto-fill, var(--cell)); border: 0 }
.lone, .lone tbody { display: block }
.lone th { display: grid; place-items: center; border-radius: 4px }

/* With no heading over it, a crossed count has to be readable. */
.lone .kind-crossed { color: var(--foreground) }

@media (pointer: coarse) {
  .lone { --cell: 2.25rem }
}

/* Forced colors would take away the crosses and give every cell a border, so the cells draw their
   shapes in the theme's colors themselves. A marked heading keeps its yellow or red. */
@media (forced-colors: active) {
  td > * { forced-color-adjust: none }
  td > :focus-visible { outline: 4px solid Highlight; outline-offset: -4px }
  td > button:hover { border-color: Highlight }
  .whole-row > * { color: CanvasText }
  .kind-fitted { background-color: CanvasText; color: Canvas }
  .kind-fitted:focus-visible { outline-offset: 0 }
  .kind-out { color: GrayText }
  .kind-open { background-color: Canvas; color: CanvasText; box-shadow: inset 0 0 0 1px CanvasText }

  /* The cross reaches the corners, and passes behind the figures. */
  .kind-crossed, .lone .kind-crossed {
    --stroke: transparent calc(50% - 2px), CanvasText calc(50% - 1px) calc(50% + 1px), transparent calc(50% + 2px);
    background-size: 90% 90%;
    color: CanvasText;
    -webkit-text-stroke: 3px Canvas;
    paint-order: stroke;
  }

  .heading-one_open, .heading-none_open { forced-color-adjust: none; outline: 2px solid CanvasText; outline-offset: -2px }
}
