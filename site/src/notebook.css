header { display: flex; flex-wrap: wrap; align-items: center; gap: 0.3rem }
h2 { flex: auto }

/* It keeps its place and its width, so that a second press can't take the sprocket off. */
.pin-switch { width: 3.6rem; padding-inline: 0 }

.marks { display: grid; grid-template-columns: 2.7rem 1fr; align-items: baseline }
.marks > div { display: flex; flex-wrap: wrap; gap: 3px }
.marks button { width: 2.05rem; height: 1.9rem; min-height: 0; padding: 0; font-weight: 600 }
.marks button[aria-pressed="true"] { background: #1d7440; color: white }
.against button[aria-pressed="true"] { background: #b23a2b; text-decoration: line-through }
.allowed { font-weight: 600 }

@media (pointer: coarse) {
  .marks button { width: 2.5rem; height: 2.5rem }
}

/* When the cards are under the board, this is the one that's needed nearest the tray. */
@media (max-width: 980px) {
  .notebook { order: -1 }
}
