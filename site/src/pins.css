.pin {
  display: grid;
  width: var(--pin-size);
  height: var(--pin-size);
  border-radius: 25%;
  background: white;
  color: #c4200f;
}

.pin :global(svg) { width: 100%; height: 100%; fill: currentColor }

/* A key can be refused however the page is scrolled, so this keeps to the window. It lies over the
   title, where it hides no control and moves nothing under the pointer. */
.refusal {
  position: fixed;
  top: 0.4rem;
  left: 0.4rem;
  z-index: 5;
  box-sizing: border-box;
  width: min(19rem, 100vw - 3.4rem);
  margin: 0;
  padding: 0.4rem 0.75rem;
  border: 1px solid #e2b54f;
  border-radius: 0.6rem;
  background: #3a2f14;
  box-shadow: 0 3px 10px #0006;
  color: var(--plate-text);
  font-weight: 600;
  text-align: center;
  pointer-events: none;
}

/* From here the header is on one line. */
@media (min-width: 860px) {
  .refusal { top: 0.9rem }
}

/* Here there's room beside the title, above the board. */
@media (min-width: 1270px) {
  .refusal { left: calc(50% - 19rem) }
}
