.report {
  display: flex;
  align-items: center;
  justify-content: center;
  gap: 0.75rem;
  min-height: 2.4rem;
  padding-inline: 0.75rem;
  text-align: center;
}

.standing { margin: 0; color: var(--plate-muted); font-size: 0.9rem }
.good { color: var(--good); font: 700 1.25rem var(--font-heading) }
.bad { color: var(--bad); font-weight: 600 }
