.hint { gap: 0 }
.words { display: grid; gap: 0.6rem }
.words:has(p) { margin-bottom: 0.6rem }
.reasoning { display: grid; gap: 0.3rem; padding-left: 0.6rem; border-left: 3px solid var(--border); font-size: 0.9rem }

/* The cards can be taller than their column. While it's in use this one keeps to the bottom, so
   that showing it doesn't scroll the workings away. */
@media (min-width: 981px) and (min-height: 37.5rem) {
  .may-float { position: sticky; bottom: 0; box-shadow: 0 -4px 12px #0002 }
}
