.hint { gap: 0 }
.words { display: grid; gap: 0.6rem }
.words:has(p) { margin-bottom: 0.6rem }
.reasoning { display: grid; gap: 0.3rem; padding-left: 0.6rem; border-left: 3px solid var(--border); font-size: 0.9rem }
