@import "stet/look";

@palette { color: #b9791f; gray: warm }

:root {
  --font-heading: "Iowan Old Style", "Palatino Linotype", Palatino, Charter, Georgia, serif;

  /* The board is dark whatever the page is, so these colors never change. */
  --plate: #122227;
  --plate-text: #eef2ee;
  --plate-muted: #9db0b3;
  --lever: #c3a6ff;
  --studied: #4db2ff;
  --good: #7fe0a1;
  --bad: #ff8f80;
}

/* Nothing is scrolled into view under a refusal's message. */
:root:has(.refusal) { scroll-padding-top: 3.5rem }

/* Each place on a shaft has its own metal, wherever its seat is named. */
.metal-0 { --metal: #e2b54f }
.metal-1 { --metal: #e08d62 }
.metal-2 { --metal: #6fc2b6 }

/* The cards beside the board. */
.panel { display: grid; gap: 0.6rem; padding: 0.9rem 1rem; border: 1px solid var(--border); border-radius: 1rem; background: var(--card) }
.panel h2 { margin: 0; font: 700 1.25rem var(--font-heading) }
.panel p { margin: 0 }
