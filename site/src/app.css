.page { max-width: 110rem; margin: auto; padding: 0 1rem 1rem }
header { display: flex; flex-wrap: wrap; align-items: center; gap: 0.4rem 1rem; min-height: 4.25rem; padding-block: 0.4rem }
h1 { flex: 1; margin: 0; font-size: 1.7rem; white-space: nowrap }

@media (max-width: 620px) {
  .page { padding-inline: 0.4rem }
  h1 { font-size: 1.4rem }
}
