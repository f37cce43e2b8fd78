.standing { margin: 0; color: var(--plate-muted); font-size: 0.9rem }
.good { color: var(--good); font-weight: 600 }
.bad { color: var(--bad); font-weight: 600 }
