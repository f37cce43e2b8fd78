nav { display: flex; align-items: center; gap: 0.75rem }
.models { display: flex; gap: 2px; padding: 3px; border-radius: 0.7rem; background: var(--muted) }

.models a {
  display: grid;
  padding: 0.2rem 0.8rem;
  border-radius: 0.55rem;
  color: var(--foreground);
  font-weight: 600;
  line-height: 1.2;
  text-align: center;
  text-decoration: none;
}

.models a:hover { background: var(--background) }
.models a[aria-current] { background: var(--primary); color: var(--primary-foreground) }
.models small { color: inherit; font-size: 0.7rem; font-weight: 400; white-space: nowrap }

.numbers { display: flex; align-items: center }
.serial { min-width: 3.2rem; font-weight: 600; text-align: center; white-space: nowrap }
.tick { color: light-dark(#18733a, var(--good)) }

@media (max-width: 620px) {
  nav { flex: 1 0 100%; flex-wrap: wrap; justify-content: space-between; gap: 0; order: 1 }
  .models a { padding-inline: 0.35rem }
}
