.help { width: min(36rem, 100vw - 1rem); max-width: none }
header { display: flex; align-items: center; justify-content: space-between }
h2, h3 { font-family: var(--font-heading) }
h2 { margin: 0; font-size: 1.5rem }
h3 { margin-block: 1rem 0.3rem; font-size: 1.15rem }
p, ul { margin-block: 0.4rem }
