.notice {
  display: flex;
  align-items: center;
  gap: 0.5rem;
  margin: 0.4rem 0.75rem 0;
  padding-left: 0.75rem;
  border: 1px solid #e2b54f;
  border-radius: 0.6rem;
  background: #3a2f14;
}

p { flex: 1; margin: 0.3rem 0; font-size: 0.9rem; overflow-wrap: anywhere }
button { flex: none; color: var(--plate-text) }
